// What one tab remembers of a commission: what it last found saved, and what it has yet to save.
// Nothing here reaches the browser's storage, which is left to saving.stet.
import ./draft { Draft }
import ./shelf { Shelf }
import ./solutions { Solution }

// What state a draft's key was in when it was last read.
pub type Condition = sound | damaged | erased

pub type DraftMemory {
  pub readonly saved: Draft,
  pub readonly condition: Condition,
  pub readonly unsaved: Draft?,
}

pub fn DraftMemory.new() -> DraftMemory {
  DraftMemory { saved: Draft {}, condition: :erased, unsaved: none }
}

pub fn DraftMemory.shown(self) -> Draft { @unsaved else @saved }

// The reader has made this draft. It needs saving unless the key has it already, in sound text.
pub fn DraftMemory.revise(edit self, draft: Draft) {
  claim @shown() == draft and @saved == old @saved and @condition == old @condition
  claim (@unsaved is none) == (draft == @saved and @condition != :damaged)

  @unsaved = if draft == @saved and @condition != :damaged { none } else { draft }
}

// The browser has accepted this tab's save.
pub fn DraftMemory.mark_saved(edit self) {
  claim @saved == old @shown() and @unsaved is none

  if @unsaved.take() is some(draft) { @saved = draft }
}

// Takes in what was just read from the key. If that's damaged or erased, `newest` is what remains.
pub fn DraftMemory.take_in(edit self, newest: Draft, condition: Condition) {
  claim @saved == newest and @condition == condition
  claim if condition == :damaged {
    @unsaved == old @unsaved
  } else {
    (@unsaved is none) == (@shown() == newest)
  }

  // What no reader chose overtakes nothing.
  claim if not was_chosen(newest, condition, old @condition) {
    @shown() == ((old @unsaved) else newest)
  }

  // The reader's unsaved clues are kept if no other tab changed a clue. If one did, its book
  // stands.
  claim if was_chosen(newest, condition, old @condition) {
    if newest.clues == old @saved.clues {
      @shown().clues == (old @shown()).clues
    } else {
      @shown() == newest
    }
  }

  // Otherwise the tab follows another's turning of pages, and by itself it turns none.
  claim if newest == old @saved { @shown() == old @shown() }
  claim if was_chosen(newest, condition, old @condition) {
    if newest != old @saved and @shown().clues == newest.clues { @shown() == newest }
  }

  if @unsaved is some(own) and condition != :damaged {
    is_leftover = condition == :erased or (@condition == :damaged and newest.clues.is_empty())
    is_overtaken = newest != @saved and (newest.clues != @saved.clues or newest.clues == own.clues)
    if own == newest or (is_overtaken and not is_leftover) { @unsaved = none }
  }

  @saved = newest
  @condition = condition
}

// No reader chose what remains of a damaged or erased draft. Nor did one choose an empty draft that
// follows damage, which a tab that could read none of it saves just by turning a page.
spec fn was_chosen(newest: Draft, condition: Condition, earlier: Condition) -> Bool {
  condition == :sound and not (earlier == :damaged and newest.clues.is_empty())
}

// The shelf is saved as one list, which a tab that stalls in a save can replace with an older one.
// So each new book also gets a receipt, which is saved by itself and never removed. Until it has
// one, it's unsaved.
pub type ShelfMemory {
  pub readonly listed: Shelf,
  receipts: List<Solution>,
  pub readonly unsaved: List<Solution>,
}

pub fn ShelfMemory.new() -> ShelfMemory {
  ShelfMemory { listed: Shelf {}, receipts: [], unsaved: [] }
}

spec fn holds(memory: ShelfMemory, verdict: Solution) -> Bool {
  memory.listed.verdicts.has(verdict) or memory.receipts.has(verdict) or memory.unsaved.has(verdict)
}

// This is also the list that the tab saves.
pub fn ShelfMemory.shown(self) -> Shelf {
  claim every verdict: Solution { result.verdicts.has(verdict) == holds(self, verdict) }

  var shelf = @listed
  for verdict in @receipts { shelf.add(verdict) }
  for verdict in @unsaved { shelf.add(verdict) }
  shelf
}

// A book has no receipt yet, or the saved list is missing one that has.
pub fn ShelfMemory.needs_saving(self) -> Bool { not @unsaved.is_empty() or @shown() != @listed }

pub fn ShelfMemory.add(edit self, finished: Solution) {
  claim every verdict: Solution {
    holds(self, verdict) == (verdict == finished or holds(old self, verdict))
  }

  claim if not holds(old self, finished) { @unsaved.has(finished) }

  if not @shown().verdicts.has(finished) { @unsaved.push(finished) }
}

// Takes in the list and the receipts that were just read.
pub fn ShelfMemory.take_in(edit self, listed: Shelf, receipts: [Solution]) {
  claim @listed == listed
  claim every verdict: Solution {
    @unsaved.has(verdict) == ((old @unsaved).has(verdict) and not receipts.has(verdict))
  }

  // Whatever list another tab has left, it takes away no book that has a receipt or is waiting for
  // one.
  claim every verdict: Solution {
    if receipts.has(verdict) or (old @unsaved).has(verdict) { holds(self, verdict) }
  }

  @listed = listed
  @receipts = receipts
  @unsaved.retain(verdict => not receipts.has(verdict))
}
