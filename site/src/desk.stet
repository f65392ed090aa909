// The page's state, which lasts from one visit to the next.
import storage
import ./damage { damage_to }
import ./rules/clues { Clue }
import ./rules/commission { Commission }
import ./rules/draft { Draft, Rewrite }
import ./rules/library { Book }
import ./rules/salvage { salvaged_draft, salvaged_shelf, sound_draft, sound_shelf }
import ./rules/shelf { Shelf }

// The build records a slot's key, and refuses a change to it, only if the call gives a constant. So
// the original's two slots are made here, and not by `numbered_drawer`.
const original_draft_key = "draft"
const original_shelf_key = "shelf"

live original_draft =
  storage.slot(original_draft_key, Draft {}, from_text: text => sound_draft(:original, text))

live original_shelf =
  storage.slot(original_shelf_key, Shelf {}, from_text: text => sound_shelf(:original, text))

// Every drawer lasts for the whole visit, so that a look at another commission loses neither an
// Undo nor a save that the browser refused. A helper can't be kept in a list.
live original =
  drawer(:original, original_draft_key, @original_draft, original_shelf_key, @original_shelf)

live first = numbered_drawer(:first)
live second = numbered_drawer(:second)
live third = numbered_drawer(:third)
live fourth = numbered_drawer(:fourth)
live fifth = numbered_drawer(:fifth)
live sixth = numbered_drawer(:sixth)
live seventh = numbered_drawer(:seventh)
live eighth = numbered_drawer(:eighth)

// Every book on the shelf, a commission at a time.
pub live written: List<Book> = @original.books
  + @first.contents.books
  + @second.contents.books
  + @third.contents.books
  + @fourth.contents.books
  + @fifth.contents.books
  + @sixth.contents.books
  + @seventh.contents.books
  + @eighth.contents.books

// Draws its children with this commission's drawer.
pub view WithDrawer(commission: Commission, children: view(drawer)) {
  match commission {
    :original => children(@original)
    :first => children(@first.contents)
    :second => children(@second.contents)
    :third => children(@third.contents)
    :fourth => children(@fourth.contents)
    :fifth => children(@fifth.contents)
    :sixth => children(@sixth.contents)
    :seventh => children(@seventh.contents)
    :eighth => children(@eighth.contents)
  }
}

// With keys of its own, a commission is out of reach of another's saves and of another's damage.
helper numbered_drawer(commission: Commission) {
  live draft_key = "commission-{Int(commission)}/draft"
  live shelf_key = "commission-{Int(commission)}/shelf"
  live draft = storage.slot(@draft_key, Draft {}, from_text: text => sound_draft(commission, text))
  live shelf = storage.slot(@shelf_key, Shelf {}, from_text: text => sound_shelf(commission, text))
  pub live contents = drawer(commission, @draft_key, @draft, @shelf_key, @shelf)
}

// Each one shows that there's room again, so every drawer then tries any save that was refused.
var successful_saves = 0

// One commission's book in progress, and its part of the shelf.
//
// A slot puts text aside before it replaces it only if it can't read it. So these two have to read
// nothing but sound text, and what's left of damaged text is added here.
pub helper drawer(
  commission: Commission,
  draft_key: Str,
  saved_draft: storage.slot<Draft>,
  shelf_key: Str,
  saved_shelf: storage.slot<Shelf>,
) {
  live draft_damage = damage_to(draft_key, text => sound_draft(commission, text) is not none)
  live shelf_damage = damage_to(shelf_key, text => sound_shelf(commission, text) is not none)

  pub live damaged_draft = @draft_damage.latest
  pub live damaged_shelf = @shelf_damage.latest

  // After a refused save, the damaged text is still there, but the slot has the newer draft.
  live text_to_salvage: Text? = if saved_draft.has_failed { none } else { @draft_damage.text }

  live draft = match @text_to_salvage {
    some(text) => salvaged_draft(commission, text, saved_draft.value)
    none => saved_draft.value
  }

  pub live story = @draft.story(commission)
  pub live page_number = @draft.page

  live shelf = match @shelf_damage.text {
    some(text) => salvaged_shelf(commission, text, saved_shelf.value)
    none => saved_shelf.value
  }

  pub live books = @shelf.books(commission)

  // Every change to the draft comes through here, so that it's made to what could be salvaged.
  fn change_draft<R: Owned>(make_change: pure fn(edit Draft) -> R) -> R {
    @draft_damage.look_again()
    if copy @text_to_salvage is some(text) {
      owner = commission
      saved_draft.change(it => it = salvaged_draft(owner, text, it))
    }

    outcome = saved_draft.change(make_change)
    @draft_damage.look_again()
    if not saved_draft.has_failed { @successful_saves += 1 }
    outcome
  }

  task retry_draft {
    restart on @successful_saves

    if saved_draft.has_failed {
      change_draft(_ => {})
    }
  }

  pub fn turn_to(page: Int) { change_draft(it => it.page = page) }

  pub fn choose(clue: Clue) {
    shown = copy @story
    change_draft(it => it.choose(shown.commission, shown.clues, clue))
  }

  // The rewrite that Undo would take back. It isn't saved, so a reload ends the offer.
  pub var undoable: Rewrite? = none

  pub fn rewrite_from(chapter: Int, offers_undo: Bool) {
    shown = copy @story
    rewrite = change_draft(it => it.rewrite_from(shown.commission, shown.clues, chapter))
    if offers_undo { @undoable = rewrite }
  }

  pub fn undo() {
    rewrite = @undoable.take() else return
    change_draft(it => it.undo(rewrite))
  }

  // Whichever tab changes the clues, the offer ends, and doesn't come back if they do.
  task withdraw_undo {
    restart on @story.clues

    if @undoable is some(rewrite) and rewrite.kept != @story.clues { @undoable = none }
  }

  // A book goes on the shelf as soon as its case is closed. The shelf's save can fail, or be lost
  // in a crash, when the draft's isn't. So this looks again as the page opens, and at every turn of
  // it.
  task shelve {
    restart on @draft, @successful_saves

    finished = @story.verdict()
    is_missing = finished is some(verdict) and not @shelf.verdicts.has(verdict)
    if is_missing or saved_shelf.has_failed {
      @shelf_damage.look_again()
      (owner, damaged) = (commission, copy @shelf_damage.text)
      saved_shelf.change(it => {
        if damaged is some(text) { it = salvaged_shelf(owner, text, it) }
        if finished is some(verdict) { it.add(verdict) }
      })

      @shelf_damage.look_again()
    }
  }
}
