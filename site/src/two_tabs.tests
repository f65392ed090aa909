// What becomes of the books when another tab is open on them too.
import json
import test_tabs { BrowserTab, css, open_tab }
import ./helpers {
  choose_without_room, counts, draft_text, empty_bottle, expect_standing, finish, incurious_dog,
  incurious_dog_verdict, is_standing, late_quotation, offer, says_unsaved, shelf_text, supply,
  switch_to, titles, unmasked, warnings, write,
}
import ./rules/clues { Clue }
import ./rules/draft { Draft }
import ./rules/shelf { Shelf }
import ./script { chapter_names, fitting }
import ./words/closing

with test_tabs

test "two tabs write the same book" {
  tab = write([])
  other = open_tab("/")
  other.hover(offer("icy_water"))
  tab.click(offer("salt_water"))
  expect other.texts(css(".note strong")) == ["The water tasted of salt."]
  expect other.count(css(".mark.standing")) == 48

  // Left where it was, the pointer would be on one of the next chapter's offers.
  tab.hover(css("h1"))
  other.click("Turn the page")
  expect tab.count(css(".mark.standing")) == 48 and other.count(css(".mark.standing")) == 48
}

test "nine tabs that take turns on nine commissions leave each other's books alone" {
  set_time_limit(2m)
  tabs =
    List.filled_by(9, number => open_tab(if number == 0 { "/" } else { "/?commission={number}" }))
  for tab in tabs { tab.click("Chapter One") }
  for tab in tabs { tab.click(css(".offer:first-child")) }
  for tab in reverse tabs { tab.click("Turn the page") }
  for tab in reverse tabs { tab.click(css(".offer:last-child")) }

  reader = open_tab("/")
  for number, tab in tabs {
    switch_to(reader, number)
    expect counts(tab).size == 3 and counts(reader) == counts(tab)
  }

  expect warnings(reader) == []
  expect reader.stored_keys(:local).sorted()
    == List.filled_by(8, at => "commission-{at + 1}/draft") + ["draft"]
}

// A tab that's frozen, or in the back/forward cache, doesn't hear of another tab's saves.
test "a tab that has been asleep doesn't throw away the book that was written meanwhile" {
  tab = finish(late_quotation)
  newer = draft_text(["icy_water", "empty_corridor", "no_grudges"], 3)
  tab.store(:local, "draft", newer, is_heard: false)
  tab.click("Write another")
  expect tab.stored(:local, "draft") == newer
  expect counts(tab) == ["144", "48", "24", "15"]
}

test "a tab that has been asleep doesn't add its clue to another book" {
  tab = write(["salt_water", "wet_brogues"])
  tab.click("Turn the page")
  expect tab.texts(css("[data-clue=no_grudges] .left")) == ["6 left"]

  // The Canon is questioned in this book too, where the same answer would leave 15.
  newer = draft_text(["icy_water", "empty_corridor"], 3)
  tab.store(:local, "draft", newer, is_heard: false)
  tab.click(offer("no_grudges"))
  expect tab.stored(:local, "draft") == newer
  expect_standing(tab, 24)
}

test "a clue that couldn't be saved is kept if another tab only turned a page" {
  tab = write([])
  choose_without_room(tab, "muddy_water")
  other = open_tab("/")
  other.click("Prologue")
  other.close()

  tab.click("Turn the page")
  supply(tab, ["silent_night"])
  tab.reload()
  expect counts(tab) == ["144", "48", "24"]
}

test "a clue that couldn't be saved gives way to one that another tab chose" {
  tab = write([])
  choose_without_room(tab, "muddy_water")
  other = open_tab("/")
  supply(other, ["salt_water"])
  other.close()

  tab.click("Turn the page")
  for _ in 0..2 {
    expect counts(tab) == ["144", "48"] and is_standing(tab, "coot aquarium love")
    tab.reload()
  }
}

test "after a refused save and another tab's book, the shelf has the books of both" {
  tab = write(incurious_dog[..7])
  tab.click("Turn the page")
  choose_without_room(tab, "silent_dog")

  other = open_tab("/")
  other.click("Chapter One")
  other.click("Rewrite from here")
  supply(other, late_quotation)
  other.close()

  tab.click("Gather the guests")
  tab.click("Write another")
  supply(tab, empty_bottle)
  tab.reload()
  expect titles(tab) == ["Late Quotation", "Incurious Dog", "Empty Bottle"]
  expect unmasked(tab) == ["Lola Plover, unmasked"]
}

test "a book that another tab couldn't shelve is shelved at a press, even one that rubs it out" {
  tab = open_tab("/")
  tab.store(:local, "draft", draft_text(late_quotation, 4))
  expect tab.stored_keys(:local) == ["draft"]
  tab.click(each("Prologue", "Write another"))
  tab.reload()
  expect titles(tab) == ["Late Quotation"]
}

test "the warning goes when another tab shelves the book that this one couldn't" {
  tab = write(late_quotation[..2])
  tab.click("Turn the page")
  choose_without_room(tab, "teal_slips")
  expect says_unsaved(tab)
  supply(open_tab("/"), ["teal_slips"])
  expect not says_unsaved(tab)
}

// A browser has no lock on its storage. So a tab may read the shelf, stall for any length of time,
// and then save what it read along with a book of its own.
test "whichever earlier shelf a stalled tab saves, no finished book is lost" {
  set_time_limit(2m)
  (address, key) = each(("/", "shelf"), ("/?commission=5", "commission-5/shelf"))
  (stalled_after, is_heard) = (each(0..3), each(true, false))
  tab = write([], at: address)
  var stalled = Shelf {}
  for at in 0..3 {
    if at == stalled_after {
      stalled = json.decode<Shelf>(tab.stored(:local, key) else `{}`)
    }

    tab.click(css(".offer:nth-child({at + 1})"))
    while tab.is_disabled("Summation") {
      tab.click("Turn the page")
      tab.click(css(".offer:last-child"))
    }

    tab.click("Gather the guests")
    tab.click("Write another")
  }

  finished = titles(tab)
  expect finished.size == 3
  stalled.add(incurious_dog_verdict)
  tab.store(:local, key, shelf_text(stalled.verdicts), is_heard: is_heard)
  expect finished.all(title => titles(tab).has(title))
  tab.close()

  kept = titles(open_tab("/"))
  expect kept.size == 4 and finished.all(title => kept.has(title))
}

// In the rest of this file, two tabs take turns on one browser's books, while its storage fills and
// empties. They're compared with a plain model of what each should show, and of what should be
// saved.

// The first two begin alike.
const plots: List<List<Clue>> = [
  [:icy_water, :empty_corridor, :teal_slips],
  [:icy_water, :glint_of_glass, :teal_slips],
  [:salt_water, :wet_brogues, :teal_slips],
  [:muddy_water, :plover_slips, :love_letter],
]

type Side = left | right
type Plot = Int where 0 <= it < 4
type Move = begin(Plot) | finish(Plot) | turn_to_prologue | reload
data Step { side: Side, move: Move, has_room: Bool }
type Steps = List<Step> where it.size <= 10

// A book is its clues.
data Work { draft: Draft = Draft {}, shelf: List<List<Clue>> = [] }
data Model { saved: Work = Work {}, tabs: List<Work> = [Work {}, Work {}] }

fn Work.shelve(edit self, books: [List<Clue>]) {
  for book in books {
    if not @shelf.has(book) { @shelf.push(book) }
  }
}

// A press that leaves this draft in the tab.
fn Model.press(edit self, step: Step, draft: Draft) {
  (own, other) = (Int(step.side), 1 - Int(step.side))
  @tabs[own].draft = draft
  if plots.has(draft.clues) { @tabs[own].shelve([draft.clues]) }
  if not step.has_room { return }

  has_unsaved_clues = @tabs[other].draft.clues != @saved.draft.clues
  if draft.clues != @saved.draft.clues or (draft != @saved.draft and not has_unsaved_clues) {
    @tabs[other].draft = draft
  }

  @saved.draft = draft
  @saved.shelve(@tabs[own].shelf)
  @tabs[other].shelve(@saved.shelf)
}

fn turn_to(page: Int, tab: BrowserTab, step: Step, edit model: Model) {
  tab.click(chapter_names[page])
  model.press(step, Draft { clues: model.tabs[Int(step.side)].draft.clues, page })
}

fn write_afresh(clues: [Clue], tab: BrowserTab, step: Step, edit model: Model) {
  turn_to(1, tab, step, edit model)
  if not model.tabs[Int(step.side)].draft.clues.is_empty() {
    tab.click("Rewrite from here")
    model.press(step, Draft { page: 1 })
  }

  for at, clue in clues {
    if at > 0 { turn_to(at + 1, tab, step, edit model) }
    tab.click(offer(clue.name))
    model.press(step, Draft { clues: clues[..=at], page: at + 1 })
  }
}

fn expect_saved(tab: BrowserTab, saved: Work) {
  expect json.decode<Draft>(tab.stored(:local, "draft") else `{}`) == saved.draft
  expect json.decode<Shelf>(tab.stored(:local, "shelf") else `{}`).verdicts
    == saved.shelf.flat_map(book => fitting(:original, book))
}

fn expect_counts(tab: BrowserTab, clues: [Clue]) {
  expect counts(tab)
    == List.filled_by(clues.size + 1, chapter => "{fitting(:original, clues[..chapter]).size}")
}

test "whichever saves are refused, two tabs show and save what a plain model does" (steps: Steps) {
  set_time_limit(5m)
  tabs = [open_tab("/"), open_tab("/")]
  var model = Model {}

  // In the end there's room, and each tab turns a page.
  for step in steps + Side.all.map(side => Step { side, move: :turn_to_prologue, has_room: true }) {
    tab = tabs[Int(step.side)]
    tab.set_storage_full(not step.has_room)
    match step.move {
      :begin(plot) => write_afresh(plots[plot][..1], tab, step, edit model)
      :finish(plot) => write_afresh(plots[plot], tab, step, edit model)
      :turn_to_prologue => turn_to(0, tab, step, edit model)
      :reload => {
        tab.reload()
        model.tabs[Int(step.side)] = model.saved
      }
    }

    expect_saved(tab, model.saved)
    for at, work in model.tabs {
      expect_counts(tabs[at], work.draft.clues)
      expect says_unsaved(tabs[at])
        == (work.draft != model.saved.draft or work.shelf.size > model.saved.shelf.size)
    }
  }

  for tab in tabs {
    expect titles(tab) == model.saved.shelf.map(book => closing.subject(book))
  }
}
