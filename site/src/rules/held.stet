// What one tab holds of a commission: what it last found saved, and what it has yet to save.
import ./draft { Draft }
import ./shelf { Shelf }
import ./solutions { Solution }

pub type HeldDraft { pub readonly saved: Draft, pub readonly unsaved: Draft? }

pub fn HeldDraft.new() -> HeldDraft { HeldDraft { saved: Draft {}, unsaved: none } }

pub fn HeldDraft.shown(self) -> Draft { @unsaved else @saved }

pub fn HeldDraft.write(edit self, draft: Draft) {
  claim @shown() == draft and @saved == old @saved

  @unsaved = draft
}

// Takes in the draft that's saved now, whichever tab saved it.
pub fn HeldDraft.hear(edit self, newest: Draft) {
  claim @saved == newest
  claim (@unsaved is none) == (@shown() == newest)

  // The reader's unsaved clues are kept if no other tab changed a clue. If one did, its book
  // stands.
  claim if newest.clues == old @saved.clues {
    @shown().clues == (old @shown()).clues
  } else {
    @shown() == newest
  }

  // Otherwise the tab follows another's turning of pages, and by itself it turns none.
  claim if newest == old @saved { @shown() == old @shown() }
  claim if newest != old @saved and @shown().clues == newest.clues { @shown() == newest }

  if @unsaved is some(own) {
    is_overtaken = newest != @saved and (newest.clues != @saved.clues or newest.clues == own.clues)
    if own == newest or is_overtaken { @unsaved = none }
  }

  @saved = newest
}

// Takes in what's left of a saved draft that was damaged or erased. No tab chose that, so it
// overtakes nothing.
pub fn HeldDraft.salvage(edit self, remains: Draft) {
  claim @saved == remains and @unsaved == old @unsaved

  @saved = remains
}

// The shelf is saved as one list, which a tab that stalls in a save can replace with an older one.
// So each new book also gets a receipt, which is saved by itself and never removed. Until it has
// one, it's unsaved.
pub type HeldShelf {
  pub readonly listed: Shelf,
  receipts: List<Solution>,
  pub readonly unsaved: List<Solution>,
}

pub fn HeldShelf.new() -> HeldShelf { HeldShelf { listed: Shelf {}, receipts: [], unsaved: [] } }

spec fn holds(held: HeldShelf, verdict: Solution) -> Bool {
  held.listed.verdicts.has(verdict) or held.receipts.has(verdict) or held.unsaved.has(verdict)
}

// This is also the list that the tab saves.
pub fn HeldShelf.shown(self) -> Shelf {
  claim every verdict: Solution { result.verdicts.has(verdict) == holds(self, verdict) }

  var shelf = @listed
  for verdict in @receipts { shelf.add(verdict) }
  for verdict in @unsaved { shelf.add(verdict) }
  shelf
}

pub fn HeldShelf.needs_saving(self) -> Bool { not @unsaved.is_empty() or @shown() != @listed }

pub fn HeldShelf.add(edit self, finished: Solution) {
  claim every verdict: Solution {
    holds(self, verdict) == (verdict == finished or holds(old self, verdict))
  }

  claim if not holds(old self, finished) { @unsaved.has(finished) }

  if not @shown().verdicts.has(finished) { @unsaved.push(finished) }
}

// Takes in what's saved now, whichever tabs saved it.
pub fn HeldShelf.hear(edit self, listed: Shelf, receipts: [Solution]) {
  claim @listed == listed
  claim every verdict: Solution {
    @unsaved.has(verdict) == ((old @unsaved).has(verdict) and not receipts.has(verdict))
  }

  // Whatever list another tab has left, it takes away no book that has a receipt or is waiting for
  // one.
  claim every verdict: Solution {
    if receipts.has(verdict) or (old @unsaved).has(verdict) { holds(self, verdict) }
  }

  @listed = listed
  @receipts = receipts
  @unsaved.retain(verdict => not receipts.has(verdict))
}
