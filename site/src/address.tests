import test_tabs { css, open_tab }
import ./helpers { counts, expect_standing, finish, offer, unchristian_prayer, warnings, write }

with test_tabs

test "the seventh commission starts without the Doctor or the ice key, and opens with the boots" {
  tab = open_tab("/?commission=7")
  expect_standing(tab, 100)
  expect tab.texts(css(".heading.out")) == ["Dr. Bittern", "Ice key"]

  tab.click("Send for the Inspector")
  tab.click("Ask your editor")
  expect tab.texts(css("#page-title")) == ["In Which the Boots Are Called"]
  expect ["dry_boots", "wet_galoshes", "wet_brogues"].flat_map(
    clue => tab.texts(css("[data-clue={clue}] .leaves"))
  ) == ["40 left 5 suspects", "24 left 2 suspects", "36 left 3 suspects"]
  expect tab.texts(css(".hint")) == [
    "This will be over by Chapter Seven.",
    "This will be over by Chapter Seven.",
    "This can last until Chapter Eight.",
  ]
  tab.hover(offer("wet_brogues"))
  expect tab.count(css(".mark.standing")) == 36 and tab.count(css(".mark.threatened")) == 64
}

test "every page of a commission names it, and has its last chapter in place of the eighth" {
  tab = finish(unchristian_prayer, at: "/?commission=1")
  expect counts(tab) == ["100", "40", "20", "12", "6", "3", "2", "1"]
  expect not tab.is_visible("Chapter Eight")
  for page in ["Summation", "Prologue", "Chapter One", "Chapter Seven"] {
    tab.click(page)
    expect tab.texts(css(".commission")) == ["Commission 1: A Clear Conscience"]
    if page == "Prologue" {
      expect tab.has_text(css(".brief"), "guessing until Chapter Seven?")
    }
  }

  expect tab.texts(css(".kicker")) == ["Chapter Seven, and Last"]
  expect tab.texts(css(".closure")) == ["Somebody is guilty, and not a chapter too soon!"]
  tab.visit("/")
  expect tab.count(css(".commission")) == 0 and tab.is_visible("Chapter Eight")
}

test "a commission's lent book changes nothing, and leads to the reader's own for that commission" {
  tab = open_tab("/?commission=2&book=75")
  expect tab.count(css("cite")) == 1 and warnings(tab) == [] and counts(tab)[0] == "75"
  expect tab.texts(css(".commission")) == ["Commission 2: No Hard Feelings"]
  tab.click("Summation")
  expect tab.stored_keys(:local) == []

  tab.click(each("Go to your own book", "Now you supply the clues"))
  expect tab.address() == "/?commission=2" and counts(tab) == ["75"]
}

test "an unknown book gives the notice, and the reader's own book for that commission" {
  tab = write(["salt_water"], at: "/?commission=3")
  tab.visit("/?commission=3&book={each("91", "0", "swan", "")}")
  expect warnings(tab) == ["There’s no book with that number, so here is your own."]
  expect counts(tab) == ["90", "30"]

  tab.visit("/?commission=2&book=76")
  expect warnings(tab) == ["There’s no book with that number, so here is your own."]
  expect counts(tab) == ["75"]
}

test "an unknown commission gives a notice and the reader's original book, whatever the number" {
  tab = write(["salt_water"])
  tab.visit("/?commission=" + each("9", "0", "-1", "", "x&book=96", "0&book=96", "9&book=999"))
  expect warnings(tab)
    == ["There’s no commission with that number, so here is your own book for the original case."]
  expect counts(tab) == ["144", "48"] and tab.is_visible("Rewrite from here")
}
