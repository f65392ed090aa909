// The page's state, which lasts from one visit to the next.
import storage
import ./damage { damage_to }
import ./rules/clues { Clue }
import ./rules/draft { Draft, Rewrite }
import ./rules/salvage { salvaged_draft, salvaged_shelf, sound_draft, sound_shelf }
import ./rules/shelf { Shelf }

// A slot puts text aside before it replaces it only if it can't read it. So these read nothing but
// sound text, and what's left of damaged text is added below.
live saved_draft = storage.slot("draft", Draft {}, from_text: sound_draft)
live saved_shelf = storage.slot("shelf", Shelf {}, from_text: sound_shelf)

live draft_damage = damage_to("draft", text => sound_draft(text) is not none)
live shelf_damage = damage_to("shelf", text => sound_shelf(text) is not none)

pub live damaged_draft = @draft_damage.latest
pub live damaged_shelf = @shelf_damage.latest

// After a refused save, the damaged text is still there, but the slot has the newer draft.
live text_to_salvage: Text? = if @saved_draft.has_failed { none } else { @draft_damage.text }

live draft = match @text_to_salvage {
  some(text) => salvaged_draft(text, @saved_draft.value)
  none => @saved_draft.value
}

pub live story = @draft.story(:original)
pub live page_number = @draft.page

pub live shelf = match @shelf_damage.text {
  some(text) => salvaged_shelf(text, @saved_shelf.value)
  none => @saved_shelf.value
}

// Every change to the draft comes through here, so that it's made to what could be salvaged.
fn change_draft<R: Owned>(make_change: pure fn(edit Draft) -> R) -> R {
  @draft_damage.look_again()
  if copy @text_to_salvage is some(text) {
    @saved_draft.change(it => it = salvaged_draft(text, it))
  }

  outcome = @saved_draft.change(make_change)
  @draft_damage.look_again()
  outcome
}

pub fn turn_to(page: Int) { change_draft(it => it.page = page) }

pub fn choose(clue: Clue) {
  shown = copy @story.clues
  change_draft(it => it.choose(:original, shown, clue))
}

// The rewrite that Undo would take back. It isn't saved, so a reload ends the offer.
pub var undoable: Rewrite? = none

pub fn rewrite_from(chapter: Int, offers_undo: Bool) {
  shown = copy @story.clues
  rewrite = change_draft(it => it.rewrite_from(:original, shown, chapter))
  if offers_undo { @undoable = rewrite }
}

pub fn undo() {
  rewrite = @undoable.take() else return
  change_draft(it => it.undo(rewrite))
}

// Whichever tab changes the clues, the offer ends, and doesn't come back if they do.
task withdraw_undo {
  restart on @story.clues

  if @undoable is some(rewrite) and rewrite.kept != @story.clues { @undoable = none }
}

// A book goes on the shelf as soon as its case is closed. The shelf's save can fail, or be lost in
// a crash, when the draft's isn't. So this looks again as the page opens, and at every turn of it.
task shelve {
  restart on @draft

  finished = @story.verdict()
  is_missing = finished is some(verdict) and not @shelf.verdicts.has(verdict)
  if is_missing or @saved_shelf.has_failed {
    @shelf_damage.look_again()
    damaged = copy @shelf_damage.text
    @saved_shelf.change(it => {
      if damaged is some(text) { it = salvaged_shelf(text, it) }
      if finished is some(verdict) { it.add(verdict) }
    })

    @shelf_damage.look_again()
  }
}
