// The sentence that finishes the thought, when a witness was cleared before the chapter opened.
import test_tabs { BrowserTab, css, open_tab }
import ./helpers { finish, lend, offer, supply, unchristian_prayer, write }

with test_tabs

const romance = "If she is innocent, the motive was not love. If she is the thief, it was."
const prayer = "If he is innocent, the motive was revenge. If he is the thief, it was not."
const tonic = "Either the motive was fear, or she is the thief and would say anything."

const silence = "If she is innocent, no door, hatch or skylight was opened in the night. "
  + "If she is the thief, one was."

const so_not_love = "She has already been cleared, so the motive was not love."
const so_revenge = "He has already been cleared, so the motive was revenge."
const so_fear = "She has already been cleared, so the motive was fear."

const so_unopened =
  "She has already been cleared, so no door, hatch or skylight was opened in the night."

// Turns to a written chapter, and reads its clue.
fn note_in(tab: BrowserTab, chapter: Str) -> Text {
  tab.click(chapter)
  tab.texts(css(".note")).join(" ")
}

// The meaning that the summation quotes for a chapter.
fn quoted_from(tab: BrowserTab, chapter: Int) -> Text {
  tab.click("Summation")
  step = tab.texts(css(".argument .chapter")).find("Ch. {chapter}") else panic("she cites it")
  tab.texts(css(".argument span.quoted"))[step]
}

test "an offer has the sentence when the commission cleared its witness" {
  tab = write(["muddy_water", "steady_pulses"], at: "/?commission=8")
  tab.click("Turn the page")
  expect tab.texts(css(".offer .left")) == ["4 left", "4 left"]
  expect tab.texts(css(".offer .meaning"))
    == ["{prayer} {so_revenge}", "He is innocent, and the motive was not revenge."]
}

test "there's no sentence for a suspect, even if her own word then clears her" {
  tab = write(["icy_water", "empty_corridor"])
  tab.click("Turn the page")
  expect tab.texts(css("[data-clue=dark_prayer] .meaning")) == [prayer]
  supply(tab, ["dark_prayer"])
  tab.click("Turn the page")
  expect tab.texts(css("[data-clue=no_romance] .meaning")) == [romance]
  supply(tab, ["no_romance"])
  expect tab.has_text(css(".note"), "{romance} That clears Lady Heron")
}

test "a step has the sentence when the commission cleared its witness, and a red herring never" {
  tab = finish(unchristian_prayer, at: "/?commission=1")
  expect tab.texts(css(".herring"))[1] == "Ch. 6 Lady Heron swore that nobody had stolen for love."
  expect tab.texts(css(".argument li:last-child p")) == [
    "“Canon Teal said he had overheard a curse. {prayer} {so_revenge} That rules out love and money.”",
  ]
  expect note_in(tab, "Chapter Six").contains("{romance} {so_not_love}")
  expect note_in(tab, "Chapter Seven").contains("{prayer} {so_revenge}")
}

test "a lent book has the sentence too" {
  tab = open_tab("/?book=47")
  expect note_in(tab, "Chapter Five").contains("{tonic} {so_fear}")
  expect quoted_from(tab, 5) == "{tonic} {so_fear}"
  expect tab.texts(css(".argument .chapter")) == ["Ch. 1", "Ch. 2", "Ch. 5", "Ch. 3"]
  expect tab.texts(css(".argument .left b")) == ["48", "12", "3", "1"]
}

test "a chapter gains no sentence when its witness is cleared later" {
  tab = finish(["icy_water", "bare_face", "no_romance", "silent_night", "dark_prayer"])
  expect tab.has_text(css(".accusation h3"), "It was Freddie Snipe")
  link = lend(tab)
  is_lent = each(false, true)
  reader = if is_lent { open_tab(link, browser: "friend") } else { tab }

  expect not note_in(reader, "Chapter Three").contains("already been cleared")
  expect not note_in(reader, "Chapter Four").contains("already been cleared")
  expect note_in(reader, "Chapter Five").contains("{prayer} {so_revenge}")
  expect [3, 4, 5].map(chapter => quoted_from(reader, chapter))
    == [romance, silence, "{prayer} {so_revenge}"]
}

test "the order of the summation never adds the sentence" {
  // She cites the ash, which clears the Canon, before the word that he gave as a suspect.
  tab = open_tab("/?book=1")
  expect quoted_from(tab, 3) == prayer
  expect tab.texts(css(".argument .chapter")) == ["Ch. 1", "Ch. 2", "Ch. 6", "Ch. 3", "Ch. 5"]

  // Her first three steps clear him here too.
  tab.visit("/?book=25")
  expect quoted_from(tab, 3) == prayer
  expect tab.texts(css(".argument .chapter")).find("Ch. 3") == 3
  expect not note_in(tab, "Chapter Three").contains("already been cleared")
}

test "a step leaves out its chapter's sentence until her own argument has cleared the witness" {
  // The butler cleared the Canon in Chapter Two, which she sets aside.
  tab = open_tab("/?book=41")
  expect quoted_from(tab, 5) == prayer
  expect tab.texts(css(".argument .chapter")) == ["Ch. 1", "Ch. 5", "Ch. 4"]
  expect tab.texts(css(".argument .left b")) == ["48", "16", "1"]
  expect note_in(tab, "Chapter Five").contains("{prayer} {so_revenge}")
}

test "a step doesn't call a witness cleared and then clear her" {
  tab = open_tab("/?commission=4&book=78")
  expect quoted_from(tab, 5) == romance
  expect tab.has_text(css(".argument"), "{romance} That clears Lady Heron, and rules out love.”")
  expect note_in(tab, "Chapter Five").contains("{romance} {so_not_love}")
}

test "the longest offer can be read whole on a phone" {
  tab = write(["wet_brogues", "full_larder", "muddy_water"], at: "/?commission=2")
  tab.resize(390, 800)
  tab.click("Turn the page")
  words = css("[data-clue=silent_night] .meaning")
  expect tab.texts(words) == ["{silence} {so_unopened}"]
  expect tab.texts(css("[data-clue=silent_night] .left")) == ["3 left"]

  (card, text) = (tab.bounding_box(offer("silent_night")), tab.bounding_box(words))
  expect card.x >= 0.0 and card.x + card.width <= 390.0
  expect text.y >= card.y and text.y + text.height <= card.y + card.height
  expect text.x >= card.x
    and text.x + text.width <= tab.bounding_box(css("[data-clue=silent_night] .leaves")).x
  expect not tab.overflows_horizontally(words) and not tab.overflows_horizontally(css("html"))
}
