// The page's state, which lasts from one visit to the next.
import storage
import ./rules/clues { Clue }
import ./rules/draft { Draft }
import ./rules/shelf { Shelf }

live saved_draft = storage.slot("draft", Draft {})
live saved_shelf = storage.slot("shelf", Shelf {})

pub live story = @saved_draft.value.story()
pub live page_number = @saved_draft.value.page
pub live shelf = @saved_shelf.value

pub fn turn_to(page: Int) { @saved_draft.change(it => it.page = page) }

// A book goes on the shelf as soon as its case is closed.
pub fn choose(clue: Clue) {
  @saved_draft.change(it => it.choose(clue))
  if @story.verdict() is some(verdict) { @saved_shelf.change(it => it.add(verdict)) }
}

pub fn rewrite_from(chapter: Int) { @saved_draft.change(it => it.rewrite_from(chapter)) }
