// Two tabs take turns on one browser's books, while its storage fills and empties. They're compared
// with a plain model of what each should show, and of what should be saved.
import json
import test_tabs { BrowserTab, open_tab }
import ./helpers { counts, finish, offer, says_unsaved, titles }
import ./rules/clues { Clue }
import ./rules/draft { Draft }
import ./rules/shelf { Shelf }
import ./script { chapter_names, fitting }
import ./words/closing

with test_tabs

// The first two begin alike.
const plots: List<List<Clue>> = [
  [:icy_water, :empty_corridor, :teal_slips],
  [:icy_water, :glint_of_glass, :teal_slips],
  [:salt_water, :wet_brogues, :teal_slips],
  [:muddy_water, :plover_slips, :love_letter],
]

type Side = left | right
type Plot = Int where 0 <= it < 4
type Move = begin(Plot) | finish(Plot) | turn_to_prologue | reload
data Step { side: Side, move: Move, has_room: Bool }
type Steps = List<Step> where it.size <= 10

// A book is its clues.
data Work { draft: Draft = Draft {}, shelf: List<List<Clue>> = [] }
data Model { saved: Work = Work {}, tabs: List<Work> = [Work {}, Work {}] }

fn Work.shelve(edit self, books: [List<Clue>]) {
  for book in books {
    if not @shelf.has(book) { @shelf.push(book) }
  }
}

// A press that leaves this draft in the tab.
fn Model.press(edit self, step: Step, draft: Draft) {
  (own, other) = (Int(step.side), 1 - Int(step.side))
  @tabs[own].draft = draft
  if plots.has(draft.clues) { @tabs[own].shelve([draft.clues]) }
  if not step.has_room { return }

  has_unsaved_clues = @tabs[other].draft.clues != @saved.draft.clues
  if draft.clues != @saved.draft.clues or (draft != @saved.draft and not has_unsaved_clues) {
    @tabs[other].draft = draft
  }

  @saved.draft = draft
  @saved.shelve(@tabs[own].shelf)
  @tabs[other].shelve(@saved.shelf)
}

fn turn_to(page: Int, tab: BrowserTab, step: Step, edit model: Model) {
  tab.click(chapter_names[page])
  model.press(step, Draft { clues: model.tabs[Int(step.side)].draft.clues, page })
}

fn write_afresh(clues: [Clue], tab: BrowserTab, step: Step, edit model: Model) {
  turn_to(1, tab, step, edit model)
  if not model.tabs[Int(step.side)].draft.clues.is_empty() {
    tab.click("Rewrite from here")
    model.press(step, Draft { page: 1 })
  }

  for at, clue in clues {
    if at > 0 { turn_to(at + 1, tab, step, edit model) }
    tab.click(offer(clue.name))
    model.press(step, Draft { clues: clues[..=at], page: at + 1 })
  }
}

fn expect_saved(tab: BrowserTab, saved: Work) {
  expect json.decode<Draft>(tab.stored(:local, "draft") else `{}`) == saved.draft
  expect json.decode<Shelf>(tab.stored(:local, "shelf") else `{}`).verdicts
    == saved.shelf.flat_map(book => fitting(:original, book))
}

fn expect_counts(tab: BrowserTab, clues: [Clue]) {
  expect counts(tab)
    == List.filled_by(clues.size + 1, chapter => "{fitting(:original, clues[..chapter]).size}")
}

test "whichever saves are refused, two tabs show and save what a plain model does" (steps: Steps) {
  set_time_limit(5m)
  tabs = [open_tab("/"), open_tab("/")]
  var model = Model {}

  // In the end there's room, and each tab turns a page.
  for step in steps + Side.all.map(side => Step { side, move: :turn_to_prologue, has_room: true }) {
    tab = tabs[Int(step.side)]
    tab.set_storage_full(not step.has_room)
    match step.move {
      :begin(plot) => write_afresh(plots[plot][..1], tab, step, edit model)
      :finish(plot) => write_afresh(plots[plot], tab, step, edit model)
      :turn_to_prologue => turn_to(0, tab, step, edit model)
      :reload => {
        tab.reload()
        model.tabs[Int(step.side)] = model.saved
      }
    }

    expect_saved(tab, model.saved)
    for at, work in model.tabs {
      expect_counts(tabs[at], work.draft.clues)
      expect says_unsaved(tabs[at])
        == (work.draft != model.saved.draft or work.shelf.size > model.saved.shelf.size)
    }
  }

  for tab in tabs {
    expect titles(tab) == model.saved.shelf.map(book => closing.subject(book))
  }
}
