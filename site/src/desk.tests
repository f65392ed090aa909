import json
import test_tabs { BrowserTab, css }
import ./helpers {
  counts, draft_text, expect_standing, finish, late_quotation, offer, open_saved, shelf_text, write,
}
import ./rules/shelf { Shelf }
import ./rules/solutions { Solution }

with test_tabs

// What goes wrong with a press. In a crash, the draft is saved and the shelf isn't.
type Mishap = nothing | storage_is_full | storage_is_full_then_reload | crash

test "whichever saves fail, a finished book is on the saved shelf after the next that works" {
  set_time_limit(2m)

  // If all goes well, these presses close the case, gather the guests and begin another book.
  mishaps = [each(Mishap.all), each(Mishap.all), each(Mishap.all), Mishap.nothing]
  tab = open_saved(draft: draft_text(["muddy_water", "plover_slips"], 3), shelf: shelf_text([
    Solution { culprit: :coot, method: :otter, motive: :love },
  ]))

  // The finished books that this visit has shown, and those that there has been room to save.
  var shown = Set<Text>(), kept = Set.of(saved_books(tab))
  for mishap in mishaps {
    earlier_shelf = tab.stored(:local, "shelf")
    tab.set_storage_full(mishap is :storage_is_full | :storage_is_full_then_reload)
    go_on(tab)
    if mishap == :crash { tab.store(:local, "shelf", earlier_shelf, is_heard: false) }
    if mishap is :crash | :storage_is_full_then_reload {
      tab.reload()
      shown = Set<Text>()
    }

    if finished_book(tab) is some(verdict) { shown.add(verdict) }
    if mishap == :nothing {
      for verdict in shown { kept.add(verdict) }
    }

    saved = saved_books(tab)
    for verdict in kept { expect saved.has(verdict) }
  }
}

// Takes the next step towards the end of a book, or begins another.
fn go_on(tab: BrowserTab) {
  if tab.count(css(".offer")) > 0 {
    tab.click(css(".offer:last-child"))
  } else if tab.count(css(".letter")) > 0 {
    tab.click("Write another")
  } else {
    tab.click(css(".page-foot .primary"))
  }
}

fn finished_book(tab: BrowserTab) -> Text? {
  if tab.is_disabled("Summation") { return none }
  tab.attribute(css(".mark.standing"), "data-solution")
}

fn saved_books(tab: BrowserTab) -> List<Text> {
  text = tab.stored(:local, "shelf") else return []
  saved = json.try_decode<Shelf>(text) else panic("the saved shelf can be read")
  saved.verdicts.map(it => "{it.culprit.name} {it.method.name} {it.motive.name}")
}

// A tab that's frozen, or in the back/forward cache, doesn't hear of another tab's saves.
test "a tab that has been asleep doesn't throw away the book that was written meanwhile" {
  tab = finish(late_quotation)
  newer = draft_text(["icy_water", "empty_corridor", "no_grudges"], 3)
  tab.store(:local, "draft", newer, is_heard: false)
  tab.click("Write another")
  expect tab.stored(:local, "draft") == newer
  expect counts(tab) == ["144", "48", "24", "15"]
}

test "a tab that has been asleep doesn't add its clue to another book" {
  tab = write(["salt_water", "wet_brogues"])
  tab.click("Turn the page")
  expect tab.texts(css("[data-clue=no_grudges] .left")) == ["6 left"]

  // The Canon is questioned in this book too, where the same answer would leave 15.
  newer = draft_text(["icy_water", "empty_corridor"], 3)
  tab.store(:local, "draft", newer, is_heard: false)
  tab.click(offer("no_grudges"))
  expect tab.stored(:local, "draft") == newer
  expect_standing(tab, 24)
}
