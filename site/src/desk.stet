// The page's state, which lasts from one visit to the next.
import storage
import ./rules/clues { Clue }
import ./rules/commission { Commission }
import ./rules/draft { Draft, Rewrite }
import ./rules/library { Book }
import ./rules/salvage { sound_draft, sound_shelf }
import ./rules/shelf { Shelf }
import ./saving { kept_draft, kept_shelf }

// The build records a slot's key, and refuses a change to it, only if the call gives a constant. So
// the original's two slots are made here, and not by `numbered_drawer`.
const original_draft_key = "draft"
const original_shelf_key = "shelf"

live original_draft = storage.slot(
  original_draft_key,
  Draft {},
  from_text: text => sound_draft(:original, text),
  shows_notice: false,
)

live original_shelf = storage.slot(
  original_shelf_key,
  Shelf {},
  from_text: text => sound_shelf(:original, text),
  shows_notice: false,
)

// Every drawer lasts for the whole visit, so that a look at another commission loses neither an
// Undo nor a save that the browser refused. A helper can't be kept in a list.
live original =
  drawer(:original, original_draft_key, @original_draft, original_shelf_key, @original_shelf)

live first = numbered_drawer(:first)
live second = numbered_drawer(:second)
live third = numbered_drawer(:third)
live fourth = numbered_drawer(:fourth)
live fifth = numbered_drawer(:fifth)
live sixth = numbered_drawer(:sixth)
live seventh = numbered_drawer(:seventh)
live eighth = numbered_drawer(:eighth)

// Every book on the shelf, a commission at a time.
pub live written: List<Book> = @original.books
  + @first.contents.books
  + @second.contents.books
  + @third.contents.books
  + @fourth.contents.books
  + @fifth.contents.books
  + @sixth.contents.books
  + @seventh.contents.books
  + @eighth.contents.books

// Whether any book in progress, or any book on the shelf, is in this tab alone.
pub live has_unsaved = @original.has_unsaved
  or @first.contents.has_unsaved
  or @second.contents.has_unsaved
  or @third.contents.has_unsaved
  or @fourth.contents.has_unsaved
  or @fifth.contents.has_unsaved
  or @sixth.contents.has_unsaved
  or @seventh.contents.has_unsaved
  or @eighth.contents.has_unsaved

// Draws its children with this commission's drawer.
pub view WithDrawer(commission: Commission, children: view(drawer)) {
  match commission {
    :original => children(@original)
    :first => children(@first.contents)
    :second => children(@second.contents)
    :third => children(@third.contents)
    :fourth => children(@fourth.contents)
    :fifth => children(@fifth.contents)
    :sixth => children(@sixth.contents)
    :seventh => children(@seventh.contents)
    :eighth => children(@eighth.contents)
  }
}

// With keys of its own, a commission is out of reach of another's saves and of another's damage.
helper numbered_drawer(commission: Commission) {
  live draft_key = "commission-{Int(commission)}/draft"
  live shelf_key = "commission-{Int(commission)}/shelf"

  live draft = storage.slot(
    @draft_key,
    Draft {},
    from_text: text => sound_draft(commission, text),
    shows_notice: false,
  )

  live shelf = storage.slot(
    @shelf_key,
    Shelf {},
    from_text: text => sound_shelf(commission, text),
    shows_notice: false,
  )

  pub live contents = drawer(commission, @draft_key, @draft, @shelf_key, @shelf)
}

var retries = 0

// Has every drawer try again any save that was refused, since there may be room by now.
pub fn save_again() { @retries += 1 }

// One commission's book in progress, and its part of the shelf.
//
// A slot puts text aside before it replaces it only if it can't read it. So these two have to read
// nothing but sound text.
pub helper drawer(
  commission: Commission,
  draft_key: Str,
  draft_slot: storage.slot<Draft>,
  shelf_key: Str,
  shelf_slot: storage.slot<Shelf>,
) {
  live draft = kept_draft(commission, draft_key, draft_slot)
  live shelf = kept_shelf(commission, shelf_key, shelf_slot)

  pub live draft_loss = @draft.loss
  pub live shelf_loss = @shelf.loss
  pub live has_unsaved = @draft.is_unsaved or @shelf.is_unsaved

  pub live story = @draft.value.story(commission)
  pub live page_number = @draft.value.page
  pub live books = @shelf.value.books(commission)

  fn change_draft<R: Owned>(make_change: pure fn(edit Draft) -> R) -> R {
    // Another tab may have finished this book and failed to shelve it, and the change may erase it.
    @shelf.save(@story.verdict())
    save_again()
    @draft.change(make_change)
  }

  // A book goes on the shelf as soon as its case is closed. The shelf's save can fail, or be lost
  // in a crash, when the draft's isn't. So this looks again as the page opens, and at every turn of
  // it. What another tab does never starts it, so a tab that isn't in use saves nothing.
  task catch_up {
    restart on @retries

    @draft.save_again()
    @shelf.save(@story.verdict())
  }

  pub fn turn_to(page: Int) { change_draft(it => it.page = page) }

  pub fn choose(clue: Clue) {
    shown = copy @story
    change_draft(it => it.choose(shown.commission, shown.clues, clue))
  }

  // The rewrite that Undo would take back. It isn't saved, so a reload ends the offer.
  pub var undoable: Rewrite? = none

  pub fn rewrite_from(chapter: Int, offers_undo: Bool) {
    shown = copy @story
    rewrite = change_draft(it => it.rewrite_from(shown.commission, shown.clues, chapter))
    if offers_undo { @undoable = rewrite }
  }

  pub fn undo() {
    rewrite = @undoable.take() else return
    change_draft(it => it.undo(rewrite))
  }

  // Whichever tab changes the clues, the offer ends, and doesn't come back if they do.
  task withdraw_undo {
    restart on @story.clues

    if @undoable is some(rewrite) and rewrite.kept != @story.clues { @undoable = none }
  }
}
