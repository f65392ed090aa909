// What one tab holds of a commission: what it last found saved, and what it has yet to save.
import ./draft { Draft }
import ./shelf { Shelf }
import ./solutions { Solution }

pub type HeldDraft { pub readonly saved: Draft, pub readonly unsaved: Draft? }

pub fn HeldDraft.new() -> HeldDraft { HeldDraft { saved: Draft {}, unsaved: none } }

pub fn HeldDraft.shown(self) -> Draft { @unsaved else @saved }

pub fn HeldDraft.write(edit self, draft: Draft) {
  claim @shown() == draft and @saved == old @saved

  @unsaved = draft
}

// Takes in the draft that's saved now, whichever tab saved it.
pub fn HeldDraft.hear(edit self, newest: Draft) {
  claim @saved == newest
  claim (@unsaved is none) == (@shown() == newest)

  // The reader's unsaved clues are kept if no other tab changed a clue. If one did, its book stands.
  claim if newest.clues == old @saved.clues {
    @shown().clues == (old @shown()).clues
  } else {
    @shown() == newest
  }

  // Otherwise the tab follows another's turning of pages, and by itself it turns none.
  claim if newest == old @saved { @shown() == old @shown() }
  claim if newest != old @saved and @shown().clues == newest.clues { @shown() == newest }

  if @unsaved is some(own) {
    is_overtaken = newest != @saved and (newest.clues != @saved.clues or newest.clues == own.clues)
    if own == newest or is_overtaken { @unsaved = none }
  }

  @saved = newest
}

// Takes in what's left of a saved draft that was damaged or erased. No tab chose that, so it
// overtakes nothing.
pub fn HeldDraft.salvage(edit self, remains: Draft) {
  claim @saved == remains and @unsaved == old @unsaved

  @saved = remains
}

pub type HeldShelf { pub readonly saved: Shelf, pub readonly unsaved: List<Solution> }

pub fn HeldShelf.new() -> HeldShelf { HeldShelf { saved: Shelf {}, unsaved: [] } }

pub fn HeldShelf.shown(self) -> Shelf {
  claim every verdict: Solution {
    result.verdicts.has(verdict) == (@saved.verdicts.has(verdict) or @unsaved.has(verdict))
  }

  var shelf = @saved
  for verdict in @unsaved { shelf.add(verdict) }
  shelf
}

pub fn HeldShelf.add(edit self, verdict: Solution) {
  if not @shown().verdicts.has(verdict) { @unsaved.push(verdict) }
}

// Takes in the shelf that's saved now, whichever tab saved it.
pub fn HeldShelf.hear(edit self, newest: Shelf) {
  @saved = newest
  @unsaved.retain(verdict => not newest.verdicts.has(verdict))
}
