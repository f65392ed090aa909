// The page's state, which lasts from one visit to the next.
import storage
import ./rules/clues { Clue }
import ./rules/draft { Draft }
import ./rules/shelf { Shelf }

live saved_draft = storage.slot("draft", Draft {})
live saved_shelf = storage.slot("shelf", Shelf {})

pub live story = @saved_draft.value.story()
pub live page_number = @saved_draft.value.page
pub live shelf = @saved_shelf.value

pub fn turn_to(page: Int) { @saved_draft.change(it => it.page = page) }

pub fn choose(clue: Clue) {
  shown = copy @story.clues
  @saved_draft.change(it => it.choose(shown, clue))
}

pub fn rewrite_from(chapter: Int) {
  shown = copy @story.clues
  @saved_draft.change(it => it.rewrite_from(shown, chapter))
}

// A book goes on the shelf as soon as its case is closed. The shelf's save can fail, or be lost in
// a crash, when the draft's isn't. So this looks again as the page opens, and at every turn of it.
task shelve {
  restart on @saved_draft.value

  finished = @story.verdict()
  is_missing = finished is some(verdict) and not @shelf.verdicts.has(verdict)
  if is_missing or @saved_shelf.has_failed {
    @saved_shelf.change(it => if finished is some(verdict) { it.add(verdict) })
  }
}
