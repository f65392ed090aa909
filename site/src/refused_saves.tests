// What becomes of the books when the browser refuses a save or loses one, and what the page says.
import json
import test_tabs { BrowserTab, css, open_blank_tab, open_tab, wait }
import ./helpers {
  all_saved, choose_without_room, counts, draft_text, late_quotation, late_quotation_verdict, offer,
  open_saved, says_unsaved, shelf_text, supply, switch_to, titles, write,
}
import ./rules/shelf { Shelf }
import ./rules/solutions { Solution }

with test_tabs

test "a book that's finished while the storage is full is shelved once there's room" {
  tab = write(late_quotation[..2])
  tab.click("Turn the page")
  tab.set_storage_full(true)
  supply(tab, late_quotation[2..])
  tab.set_storage_full(false)
  tab.click("Gather the guests")

  tab.reload()
  tab.click("Write another")
  tab.click("Your shelf")
  expect tab.texts(css(".spine .title")) == ["Late Quotation"]
}

test "a book that couldn't be saved outlasts a look at another commission" {
  tab = write([], at: "/?commission=3")
  tab.set_storage_full(true)
  supply(tab, late_quotation)
  switch_to(tab, 6)
  switch_to(tab, 3)
  expect counts(tab) == ["90", "30", "6", "1"]

  tab.set_storage_full(false)
  tab.click("Gather the guests")
  tab.click("Write another")
  tab.reload()
  tab.click("Your shelf")
  expect tab.attribute(css(".spine"), "href") == "?commission=3&book=60"
}

test "a refused save is made good by the next that works, even in another commission" {
  tab = write([], at: "/?commission=3")
  tab.set_storage_full(true)
  supply(tab, late_quotation)
  switch_to(tab, 6)

  // The retry mustn't replace a book that another tab has saved meanwhile.
  is_overtaken = each(false, true)
  tab.set_storage_full(false)
  if is_overtaken {
    tab.store(:local, "commission-3/draft", draft_text(["icy_water"], 1), is_heard: false)
  }

  tab.click("Send for the Inspector")
  tab.visit("/?commission=3")
  expect counts(tab).size == if is_overtaken { 2 } else { 4 }
  tab.click("Your shelf")
  expect tab.attribute(css(".spine"), "href") == "?commission=3&book=60"
}

test "turning a page of a lent book saves what couldn't be saved" {
  tab = write(late_quotation[..2])
  tab.click("Turn the page")
  choose_without_room(tab, "teal_slips")
  tab.click("Your shelf")
  tab.click(css(".spine"))
  tab.click("Chapter One")
  tab.visit("/")
  expect counts(tab) == ["144", "48", "12", "1"] and titles(tab) == ["Late Quotation"]
}

test "a finished book that a crash kept off the shelf is shelved, whichever commission is opened" {
  tab = open_blank_tab()
  tab.store(:local, "commission-6/draft", draft_text(late_quotation, 3))
  tab.visit("/")
  tab.click("Your shelf")
  expect tab.attribute(css(".spine"), "href") == "?commission=6&book=80"
}

// What goes wrong with a press. In a crash, the draft is saved and the shelf isn't.
type Mishap = nothing | storage_is_full | storage_is_full_then_reload | crash

test "whichever saves fail, a finished book is on the saved shelf after the next that works" {
  set_time_limit(2m)

  // If all goes well, these presses close the case, gather the guests and begin another book.
  mishaps = [each(Mishap.all), each(Mishap.all), each(Mishap.all), Mishap.nothing]
  tab = open_saved(draft: draft_text(["muddy_water", "plover_slips"], 3), shelf: shelf_text([
    Solution { culprit: :coot, method: :otter, motive: :love },
  ]))

  // The finished books that this visit has shown, and those that there has been room to save.
  var shown = Set<Text>(), kept = Set.of(saved_books(tab))
  for mishap in mishaps {
    earlier_shelf = tab.stored(:local, "shelf")
    tab.set_storage_full(mishap is :storage_is_full | :storage_is_full_then_reload)
    go_on(tab)
    if mishap == :crash { tab.store(:local, "shelf", earlier_shelf, is_heard: false) }
    if mishap is :crash | :storage_is_full_then_reload {
      tab.reload()
      shown = Set<Text>()
    }

    if finished_book(tab) is some(verdict) { shown.add(verdict) }
    if mishap == :nothing {
      for verdict in shown { kept.add(verdict) }
    }

    saved = saved_books(tab)
    for verdict in kept { expect saved.has(verdict) }
  }
}

// Takes the next step towards the end of a book, or begins another.
fn go_on(tab: BrowserTab) {
  if tab.count(css(".offer")) > 0 {
    tab.click(css(".offer:last-child"))
  } else if tab.count(css(".letter")) > 0 {
    tab.click("Write another")
  } else {
    tab.click(css(".page-foot .primary"))
  }
}

fn finished_book(tab: BrowserTab) -> Text? {
  if tab.is_disabled("Summation") { return none }
  tab.attribute(css(".mark.standing"), "data-solution")
}

fn saved_books(tab: BrowserTab) -> List<Text> {
  text = tab.stored(:local, "shelf") else return []
  saved = json.try_decode<Shelf>(text) else panic("the saved shelf can be read")
  saved.verdicts.map(it => "{it.culprit.name} {it.method.name} {it.motive.name}")
}

test "the warning can't be dismissed" {
  tab = write([])
  choose_without_room(tab, "muddy_water")
  expect says_unsaved(tab) and tab.count(css("[role=alert] button")) == 0
}

test "whichever commission is unsaved, the warning shows in another until all is saved" {
  number = each(0..9)
  tab = open_tab("/")
  switch_to(tab, number)
  tab.click("Send for the Inspector")
  tab.set_storage_full(true)
  tab.click(css(".offer:first-child"))
  tab.set_storage_full(false)
  switch_to(tab, (number + 1) % 9)
  wait(24h)
  expect says_unsaved(tab)
  tab.click("Send for the Inspector")
  expect not says_unsaved(tab)
}

test "a dialog saves nothing, and one turn of a page saves what every commission couldn't" {
  tab = open_tab("/?commission=3")
  tab.set_storage_full(true)
  tab.click("Send for the Inspector")
  supply(tab, late_quotation)
  switch_to(tab, 6)
  tab.click("Send for the Inspector")
  supply(tab, ["salt_water", "wet_brogues"])
  switch_to(tab, 8)

  tab.set_storage_full(false)
  tab.click("Your shelf")
  tab.click("Close")
  expect says_unsaved(tab) and all_saved(tab) == []
  tab.click("Send for the Inspector")
  expect not says_unsaved(tab)
  expect all_saved(tab) == [
    ("commission-3/draft", draft_text(late_quotation, 3)),
    ("commission-3/shelf", shelf_text([late_quotation_verdict])),
    ("commission-3/shelf/60", "finished"),
    ("commission-6/draft", draft_text(["salt_water", "wet_brogues"], 2)),
    ("commission-8/draft", draft_text([], 1)),
  ]
}

test "the warning goes when a rewrite leaves the book as it was saved, and Undo brings it back" {
  tab = write(["salt_water"])
  tab.click("Turn the page")
  tab.set_storage_full(true)
  tab.click(offer("wet_brogues"))
  expect says_unsaved(tab) and counts(tab) == ["144", "48", "12"]
  tab.click("Rewrite from here")
  expect not says_unsaved(tab) and counts(tab) == ["144", "48"]
  tab.click("Undo")
  expect says_unsaved(tab) and counts(tab) == ["144", "48", "12"]
  expect tab.stored(:local, "draft") == `{"clues":["salt_water"],"page":2}`
}
