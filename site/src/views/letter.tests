import test_tabs { BrowserTab, css }
import ../helpers {
  counts, expect_standing, finish, incurious_dog, key_of, late_quotation, lend, offer, shelf_text,
  unchristian_prayer,
}
import ../rules/library { books }

with test_tabs

test "the editor sends a short book back to where it went wrong" {
  tab = finish(late_quotation)
  expect tab.has_text(css(".letter"), "over in 3 chapters")

  // Salt water can last for eight chapters, but only with dry boots.
  tab.click("Rewrite from Chapter Two")
  expect_standing(tab, 48)
  expect tab.count(css(".hint")) == 0
  tab.click("Ask your editor")
  expect tab.texts(css("[data-clue=dry_boots] .hint")) == ["This can last until Chapter Eight."]
  expect tab.count(css(".hint")) == 3 and tab.count(css(".hint.hopeful")) == 1

  // She has to be asked again in each chapter.
  tab.click(offer("wet_brogues"))
  tab.click("Turn the page")
  expect tab.count(css(".hint")) == 0
  tab.click("Ask your editor")
  expect tab.texts(css("[data-clue=teal_slips] .hint")) == ["This will be over by Chapter Three."]
}

// Finishes the book in a browser of its own, and reads the letter.
fn letter(clues: [Text]) -> Text {
  finish(clues, browser: clues.join(" ")).texts(css(".letter p")).join(" ")
}

test "a reader who took the smaller number is told that the larger was safer" {
  expect letter(late_quotation)
    == "Ingenious, but it’s over in 3 chapters, and we are paying for 8. "
      + "It was your clue in Chapter Two that let her finish early. It left 12 solutions and 3 "
      + "suspects. Another would have left 24 solutions and 6 suspects, and could have gone the "
      + "distance. You gave away too much: the larger number was the safer one here."
}

test "a reader who kept as many solutions but fewer suspects is warned of the largest number" {
  advice = "The largest number isn’t always the safest: it helps to keep plenty of suspects."
  more = letter(["icy_water", "empty_corridor", "no_grudges", "steady_pulses", "heron_slips"])
  expect more.contains("in Chapter Three") and more.ends_with(advice)
  expect more.contains("15 solutions and 5 suspects. Another would have left 8 solutions and 6 ")

  tied = letter(["muddy_water", "silent_night", "wet_galoshes", "steady_pulses", "love_letter"])
  expect tied.contains("in Chapter Four") and tied.ends_with(advice)
  expect tied.contains("6 solutions and 2 suspects. Another would have left 6 solutions and 3 ")
}

test "a reader whom the numbers couldn't have helped is told to ask the editor" {
  text = letter(["salt_water", "dry_boots", "glint_of_glass", "teal_slips"])
  expect text.contains("in Chapter Three")
  expect text.contains("12 solutions and 3 suspects. Another would have left 12 solutions and 3 ")
  expect text.ends_with(
    "The numbers couldn’t have told you that, but “Ask your editor” would have."
  )
}

test "a book of eight chapters is accepted, and another can be begun" {
  tab = finish(incurious_dog)
  expect tab.has_text(css(".letter"), "We shall bind it in gilt.")
  expect tab.texts(css(".page-foot .primary")) == ["Write another"]
  tab.click("Write another")
  expect tab.texts(css(".kicker")) == ["Chapter One"]
  expect_standing(tab, 144)
}

test "a commission's letter wants its own length, and compares with the best offer that could last" {
  tab = finish(["icy_water", "empty_corridor", "teal_slips"], at: "/?commission=3")
  expect tab.texts(css(".letter p")) == [
    "Ingenious, but it’s over in 3 chapters, and we are paying for 7. "
      + "It was your clue in Chapter Three that let her finish early. It left 1 solution and 1 "
      + "suspect. Another would have left 8 solutions and 4 suspects, and could have gone the "
      + "distance. You gave away too much: the larger number was the safer one here.",
  ]
  expect not tab.is_visible("Open Commission 1")
}

test "a full-length book wins its commission and no trophy, and the button opens the next" {
  tab = finish(unchristian_prayer, at: "/?commission=1")
  expect tab.has_text(css(".letter"), "All 7 chapters") and tab.count(css(".trophies")) == 0
  expect lend(tab) == "/?commission=1&book=18"

  tab.click("Your shelf")
  expect tab.texts(css(".spine.gilt small")) == ["7 ch."]
  expect tab.texts(css("figcaption")) == ["Unmasked in the last chapter: 0 of 6"]
  tab.click("Close")

  tab.click("Open Commission 2")
  expect tab.address() == "/?commission=2" and counts(tab) == ["75"]
  expect tab.is_focused(css("#page-title"))
}

// Has another tab shelve a full-length book in each of these commissions.
fn win(tab: BrowserTab, numbers: [Int]) {
  for number in numbers {
    book = books.first_where(it => Int(it.commission) == number and it.goes_the_distance())
      else panic("every commission can be won")
    tab.store(:local, key_of(number, "shelf"), shelf_text([book.verdict]))
  }
}

test "the button opens the first commission that isn't won, and goes when all eight are" {
  tab = finish(incurious_dog)
  expect tab.is_visible("Open Commission 1")
  win(tab, [1, 2, 4, 8])
  expect tab.is_visible("Open Commission 3")
  win(tab, [3, 5, 6, 7])
  expect tab.texts(css(".page-foot button")) == ["Lend it to a friend", "Write another"]

  other = finish(unchristian_prayer, at: "/?commission=1")
  expect other.has_text(css(".letter"), "That makes all eight commissions")
}
