// The page's state, which lasts from one visit to the next.
import storage
import ./rules/clues { Clue }
import ./rules/commission { Commission }
import ./rules/draft { Draft, Rewrite }
import ./rules/library { Book }
import ./rules/salvage { sound_draft, sound_shelf }
import ./rules/shelf { Shelf }
import ./saving { draft_store, shelf_store }

// The build records a slot's key, and refuses a change to it, only if the call gives a constant. So
// the original's two slots are made here, and not by `numbered_drawer`.
const original_draft_key = "draft"
const original_shelf_key = "shelf"

live original_draft = storage.slot(
  original_draft_key,
  Draft {},
  from_text: text => sound_draft(:original, text),
  shows_notice: false,
)

live original_shelf = storage.slot(
  original_shelf_key,
  Shelf {},
  from_text: text => sound_shelf(:original, text),
  shows_notice: false,
)

// Every drawer lasts for the whole visit, so that a look at another commission loses neither an
// Undo nor a save that the browser refused. A helper can't be kept in a list.
live original =
  drawer(:original, original_draft_key, @original_draft, original_shelf_key, @original_shelf)

live first = numbered_drawer(:first)
live second = numbered_drawer(:second)
live third = numbered_drawer(:third)
live fourth = numbered_drawer(:fourth)
live fifth = numbered_drawer(:fifth)
live sixth = numbered_drawer(:sixth)
live seventh = numbered_drawer(:seventh)
live eighth = numbered_drawer(:eighth)

// Every book on the shelf, a commission at a time.
pub live written: List<Book> = @original.books
  + @first.contents.books
  + @second.contents.books
  + @third.contents.books
  + @fourth.contents.books
  + @fifth.contents.books
  + @sixth.contents.books
  + @seventh.contents.books
  + @eighth.contents.books

// Whether any book in progress, or any book on the shelf, is in this tab alone.
pub live has_unsaved = @original.has_unsaved
  or @first.contents.has_unsaved
  or @second.contents.has_unsaved
  or @third.contents.has_unsaved
  or @fourth.contents.has_unsaved
  or @fifth.contents.has_unsaved
  or @sixth.contents.has_unsaved
  or @seventh.contents.has_unsaved
  or @eighth.contents.has_unsaved

// Draws its children with this commission's drawer.
pub view WithDrawer(commission: Commission, children: view(drawer)) {
  match commission {
    :original => children(@original)
    :first => children(@first.contents)
    :second => children(@second.contents)
    :third => children(@third.contents)
    :fourth => children(@fourth.contents)
    :fifth => children(@fifth.contents)
    :sixth => children(@sixth.contents)
    :seventh => children(@seventh.contents)
    :eighth => children(@eighth.contents)
  }
}

// With keys of its own, a commission is out of reach of another's saves and of another's damage.
helper numbered_drawer(commission: Commission) {
  live draft_key = "commission-{Int(commission)}/draft"
  live shelf_key = "commission-{Int(commission)}/shelf"

  live draft = storage.slot(
    @draft_key,
    Draft {},
    from_text: text => sound_draft(commission, text),
    shows_notice: false,
  )

  live shelf = storage.slot(
    @shelf_key,
    Shelf {},
    from_text: text => sound_shelf(commission, text),
    shows_notice: false,
  )

  pub live contents = drawer(commission, @draft_key, @draft, @shelf_key, @shelf)
}

// Each drawer watches this count, since there's no list of them to loop over.
var presses = 0

// Has all nine drawers catch up, as soon as this press has been handled.
pub fn count_press() { @presses += 1 }

// One commission's book in progress, and its part of the shelf.
//
// A slot puts text aside before it replaces it only if it can't read it. So these two have to read
// nothing but sound text.
pub helper drawer(
  commission: Commission,
  draft_key: Str,
  draft_slot: storage.slot<Draft>,
  shelf_key: Str,
  shelf_slot: storage.slot<Shelf>,
) {
  live draft = draft_store(commission, draft_key, draft_slot)
  live shelf = shelf_store(commission, shelf_key, shelf_slot)

  pub live draft_loss = @draft.loss
  pub live shelf_loss = @shelf.loss
  pub live has_unsaved = @draft.is_unsaved or @shelf.is_unsaved

  pub live story = @draft.value.story(commission)
  pub live page_number = @draft.value.page
  pub live books = @shelf.value.books(commission)

  // A press saves these three things, in this order. Each is written only if there's something new.
  fn press<R: Owned>(make_change: pure fn(edit Draft) -> R) -> R {
    // First the book as it was, if it's finished and was never shelved. The change may rub it out.
    shelve()

    // Then the draft, with the change.
    outcome = @draft.change(make_change)

    // Last, in every drawer, whatever is still unsaved. That includes a book that this press ended.
    count_press()
    outcome
  }

  // This runs as the page opens too, since a crash can lose the shelf's save and not the draft's.
  // What another tab does never starts it, so a tab that isn't in use saves nothing.
  task catch_up {
    restart on @presses

    @draft.catch_up()
    shelve()
  }

  fn shelve() {
    if @story.verdict() is some(verdict) { @shelf.add(verdict) }
    @shelf.catch_up()
  }

  pub fn turn_to(page: Int) { press(it => it.page = page) }

  pub fn choose(clue: Clue) {
    shown = copy @story
    press(it => it.choose(shown.commission, shown.clues, clue))
  }

  // The rewrite that Undo would take back. It isn't saved, so a reload ends the offer.
  pub var undoable: Rewrite? = none

  pub fn rewrite_from(chapter: Int, offers_undo: Bool) {
    shown = copy @story
    rewrite = press(it => it.rewrite_from(shown.commission, shown.clues, chapter))
    if offers_undo { @undoable = rewrite }
  }

  pub fn undo() {
    rewrite = @undoable.take() else return
    press(it => it.undo(rewrite))
  }

  // Whichever tab changes the clues, the offer ends, and doesn't come back if they do.
  task withdraw_undo {
    restart on @story.clues

    if @undoable is some(rewrite) and rewrite.clues_left != @story.clues { @undoable = none }
  }
}
