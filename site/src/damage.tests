// What the page does with saved text that has been damaged from outside.
import test_tabs { BrowserTab, css }
import ./helpers { expect_standing, open_saved, short_book, supply }

with test_tabs

const part_of_shelf = "Part of your saved shelf couldn’t be read. The rest has been kept."
const whole_shelf = "Your saved shelf couldn’t be read."
const part_of_book = "Part of your book in progress couldn’t be read. It’s kept up to that point."

const damaged_shelf: Text = `{"verdicts":[`
  + `{"culprit":"plover","method":"fishing_rod","motive":"fear"},`
  + `{"culprit":"goose","method":"otter","motive":"love"},`
  + `{"culprit":"coot","method":"otter","motive":"love"}]}`

const damaged_book = `{"clues":["muddy_water","silent_night","goose","missing_tonic"],"page":4}`
const finished_book = `{"clues":["salt_water","wet_brogues","teal_slips"],"page":3}`

fn warnings(tab: BrowserTab) -> List<Text> { tab.texts(css(".notice[role=alert]")) }

fn titles(tab: BrowserTab) -> List<Text> {
  tab.click("Your shelf")
  found = tab.texts(css(".spine .title"))
  tab.click("Close")
  found
}

test "a damaged entry on the shelf costs no other book, and later books are added" {
  tab = open_saved(shelf: damaged_shelf)
  expect titles(tab) == ["Incurious Dog", "Steamed Letter"]
  expect warnings(tab) == [part_of_shelf]
  tab.click("Your shelf")
  expect tab.has_text(css(".total"), "You have written 2 of the 144 possible books.")
  expect tab.texts(css("figcaption")) == ["Unmasked in the last chapter: 1 of 6"]
  tab.click("Close")

  tab.click("Send for the Inspector")
  supply(tab, short_book)
  expect warnings(tab) == [part_of_shelf]
  tab.reload()
  expect titles(tab) == ["Incurious Dog", "Steamed Letter", "Late Quotation"]
  expect tab.stored(:local, "shelf.unread") == damaged_shelf
  expect warnings(tab) == []
}

test "a book in progress is kept up to its first clue that can't be read" {
  tab = open_saved(draft: damaged_book)
  expect tab.texts(css(".kicker")) == ["Chapter Three"] and tab.count(css(".offer")) > 0
  expect_standing(tab, 24)
  expect warnings(tab) == [part_of_book]

  supply(tab, ["wet_galoshes"])
  expect warnings(tab) == [part_of_book]
  tab.reload()
  expect tab.texts(css("nav b")) == ["144", "48", "24", "12"]
  expect tab.stored(:local, "draft.unread") == damaged_book
}

test "the shelf's warning is given even if a book is shelved as the page opens" {
  tab = open_saved(draft: finished_book, shelf: "not a shelf")
  expect warnings(tab) == [whole_shelf]
  expect titles(tab) == ["Late Quotation"]
  expect tab.stored(:local, "shelf.unread") == "not a shelf"
}
