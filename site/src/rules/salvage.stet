// Tells sound saved text from damaged, and finds what can still be read in the latter. Damaged text
// may not be JSON at all, so it's searched, and not parsed as a whole.
import json { Json }
import ./clues { Clue }
import ./commission { Commission }
import ./draft { Draft }
import ./shelf { Shelf }
import ./solutions { Solution }
import ./story { Story, is_playable }

// Gives none if any of the text is damaged. A verdict that's ruled out counts as damage.
pub fn sound_shelf(commission: Commission, text: Str) -> Shelf? {
  claim if result is some(shelf) {
    every verdict in shelf.verdicts { commission.allows(verdict) }
  }

  shelf = try json.try_decode<Shelf>(text)
  if shelf.verdicts.is_empty() and not is_read_in_full<Shelf>(text) { return none }
  if not shelf.verdicts.all(verdict => commission.allows(verdict)) { return none }
  shelf
}

// Gives none if any of the text is damaged. A clue that couldn't have been chosen counts as damage.
pub fn sound_draft(commission: Commission, text: Str) -> Draft? {
  // No clue is dropped from a draft that passes as sound.
  claim if result is some(draft) { is_playable(commission, draft.clues) }

  draft = try json.try_decode<Draft>(text)
  if draft.clues.is_empty() and not is_read_in_full<Draft>(text) { return none }
  if draft.story(commission).clues != draft.clues { return none }
  draft
}

// The usual reader skips a list whose name is damaged, and so takes it for an empty one.
fn is_read_in_full<T: Json + Owned>(text: Str) -> Bool {
  _ = json.decode_strict<T>(text) catch _ { return false }
  true
}

// The entries that can be read in a damaged shelf, in their order.
fn readable_verdicts(commission: Commission, text: Str) -> List<Solution> {
  var verdicts = List<Solution>(), unclosed = List<Text>()
  for char in text.chars {
    if char == '{' { unclosed.push("") }
    if unclosed.is_empty() { continue }
    unclosed[unclosed.size - 1].push_char(char)
    if char != '}' { continue }

    record = unclosed.remove(unclosed.size - 1)
    if json.try_decode<Solution>(record) is some(verdict) { verdicts.push(verdict) }

    // An inner record is left out of the one around it, so that nothing is read twice.
    if not unclosed.is_empty() { unclosed[unclosed.size - 1].add("null") }
  }

  verdicts.filter(verdict => commission.allows(verdict))
}

// The clues of a damaged draft, up to the first that can't be read or couldn't have been chosen.
fn readable_clues(commission: Commission, text: Str) -> List<Clue> {
  claim is_playable(commission, result)

  var clues = List<Clue>(), rest: Str = text.cut('[').1 else ""
  while rest.cut('"') is (gap, some(quoted)) {
    if gap.trim() != if clues.is_empty() { "" } else { "," } { break }
    (name, after) = quoted.cut('"')
    clues.push(Clue.from_name(name) else break)
    rest = after else break
  }

  Story.replay(commission, clues).clues
}

fn readable_page(text: Str) -> Int? {
  field = try text.cut_text(`"page"`).1
  value = try field.cut(':').1
  value.cut('}').0.cut(',').0.trim().to_int()
}

// Whether some of a damaged text couldn't be read, or all of it.
pub type Loss = part | whole

pub data Salvage<T> { remains: T, loss: Loss }

// A tab that was open when the damage was done still has the last value that it could read. That's
// `known` below, and it's empty in a tab that was opened later.

pub fn salvaged_shelf(commission: Commission, text: Str, known: Shelf) -> Salvage<Shelf> {
  claim result.remains.verdicts.starts_with(readable_verdicts(commission, text))
  claim every verdict: Solution {
    result.remains.verdicts.has(verdict)
      == (readable_verdicts(commission, text).has(verdict) or known.verdicts.has(verdict))
  }

  claim (result.loss == :whole) == readable_verdicts(commission, text).is_empty()

  found = readable_verdicts(commission, text)
  Salvage {
    remains: Shelf { verdicts: found + known.verdicts.filter(verdict => not found.has(verdict)) },
    loss: if found.is_empty() { :whole } else { :part },
  }
}

// The text may be of a newer book than the known one, so it comes first if it has any clue left.
pub fn salvaged_draft(commission: Commission, text: Str, known: Draft) -> Salvage<Draft> {
  claim if readable_clues(commission, text).is_empty() {
    result.remains.clues == known.clues and result.loss == :whole
  } else {
    result.remains.clues == readable_clues(commission, text) and result.loss == :part
  }

  clues = readable_clues(commission, text)
  loss: Loss = if clues.is_empty() { :whole } else { :part }
  if clues.is_empty() and not known.clues.is_empty() { return Salvage { remains: known, loss } }
  Salvage { remains: Draft { clues, page: readable_page(text) else clues.size }, loss }
}
