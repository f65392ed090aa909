// The page's state, which lasts from one visit to the next.
import storage
import ./rules/clues { Clue }
import ./rules/draft { Draft }

live saved = storage.slot("draft", Draft {})

pub live story = @saved.value.story()
pub live page_number = @saved.value.page

pub fn turn_to(page: Int) { @saved.change(it => it.page = page) }

pub fn choose(clue: Clue) { @saved.change(it => it.choose(clue)) }

pub fn rewrite_from(chapter: Int) { @saved.change(it => it.rewrite_from(chapter)) }
