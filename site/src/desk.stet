// The page's state, which lasts from one visit to the next.
import ./rules/clues { Clue }
import ./rules/commission { Commission }
import ./rules/draft { Draft, Rewrite }
import ./rules/library { Book }
import ./saving { draft_store, shelf_store }

// Every drawer lasts for the whole visit, so that a look at another commission loses neither an
// Undo nor a save that the browser refused.
//
// A helper can't be kept in a list, returned by a function or given to a closure. So the nine are
// named to make them, to join their books and to hand one to a view, and nowhere else.
live original = drawer(:original)
live first = drawer(:first)
live second = drawer(:second)
live third = drawer(:third)
live fourth = drawer(:fourth)
live fifth = drawer(:fifth)
live sixth = drawer(:sixth)
live seventh = drawer(:seventh)
live eighth = drawer(:eighth)

// Every book on the shelf, a commission at a time.
pub live written: List<Book> = @original.books
  + @first.books
  + @second.books
  + @third.books
  + @fourth.books
  + @fifth.books
  + @sixth.books
  + @seventh.books
  + @eighth.books

// Draws its children with this commission's drawer.
pub view WithDrawer(commission: Commission, children: view(drawer)) {
  match commission {
    :original => children(@original)
    :first => children(@first)
    :second => children(@second)
    :third => children(@third)
    :fourth => children(@fourth)
    :fifth => children(@fifth)
    :sixth => children(@sixth)
    :seventh => children(@seventh)
    :eighth => children(@eighth)
  }
}

// Each drawer reports here, under its commission's number, so that they needn't be named again.
var is_unsaved_in = List.filled(Commission.all.size, false)

// Whether any book in progress, or any book on the shelf, is in this tab alone.
pub live has_unsaved = @is_unsaved_in.has(true)

// Each drawer watches this count, since there's no list of them to loop over.
var presses = 0

// Has all nine drawers catch up, as soon as this press has been handled.
pub fn count_press() { @presses += 1 }

// One commission's book in progress, and its part of the shelf.
pub helper drawer(commission: Commission) {
  live draft = draft_store(commission)
  live shelf = shelf_store(commission)

  pub live draft_loss = @draft.loss
  pub live shelf_loss = @shelf.loss

  pub live story = @draft.value.story(commission)
  pub live page_number = @draft.value.page
  pub live books = @shelf.value.books(commission)
  live is_unsaved = @draft.is_unsaved or @shelf.is_unsaved

  // A press saves these three things, in this order. Each is written only if there's something new.
  fn press<R: Owned>(make_change: pure fn(edit Draft) -> R) -> R {
    // First the book as it was, if it's finished and was never shelved. The change may rub it out.
    shelve()

    // Then the draft, with the change.
    outcome = @draft.change(make_change)

    // Last, in every drawer, whatever is still unsaved. That includes a book that this press ended.
    count_press()
    outcome
  }

  // This runs as the page opens too, since a crash can lose the shelf's save and not the draft's.
  // What another tab does never starts it, so a tab that isn't in use saves nothing.
  task catch_up {
    restart on @presses

    @draft.catch_up()
    shelve()
  }

  fn shelve() {
    if @story.verdict() is some(verdict) { @shelf.add(verdict) }
    @shelf.catch_up()
  }

  task report_unsaved {
    restart on @is_unsaved

    @is_unsaved_in[Int(commission)] = @is_unsaved
  }

  pub fn turn_to(page: Int) { press(it => it.page = page) }

  pub fn choose(clue: Clue) {
    shown = copy @story
    press(it => it.choose(shown.commission, shown.clues, clue))
  }

  // The rewrite that Undo would take back. It isn't saved, so a reload ends the offer.
  pub var undoable: Rewrite? = none

  pub fn rewrite_from(chapter: Int, offers_undo: Bool) {
    shown = copy @story
    rewrite = press(it => it.rewrite_from(shown.commission, shown.clues, chapter))
    if offers_undo { @undoable = rewrite }
  }

  pub fn undo() {
    rewrite = @undoable.take() else return
    press(it => it.undo(rewrite))
  }

  // Whichever tab changes the clues, the offer ends, and doesn't come back if they do.
  task withdraw_undo {
    restart on @story.clues

    if @undoable is some(rewrite) and rewrite.clues_left != @story.clues { @undoable = none }
  }
}
