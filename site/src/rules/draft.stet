// The reader's book in progress, and the page that it's open at. This is what the browser saves.
import json { Json }
import ./clues { Clue }
import ./commission { Commission }
import ./story { Story, can_follow, is_playable }

// Page 0 is the prologue, and page n is chapter n. The page after the last clue is the chapter
// that's being written, or else the summation.
pub type Page = prologue | written(chapter: Int) | unwritten(chapter: Int) | summation

pub fn page_of(story: Story, number: Int) -> Page {
  // Whatever number was saved, the page is one that the story has.
  claim (result == :prologue) == (number <= 0)
  claim if 1 <= number <= story.clues.size { result == :written(number) }
  claim if result is :written(chapter) { chapter == number and 1 <= chapter <= story.clues.size }
  claim if result is :unwritten(chapter) {
    chapter == story.clues.size + 1 and not story.is_closed()
  }

  claim (result == :summation) == (story.is_closed() and number > story.clues.size)

  if number <= 0 { return :prologue }
  if number <= story.clues.size { return :written(number) }
  if story.is_closed() { :summation } else { :unwritten(story.clues.size + 1) }
}

// What was saved may have been edited by hand, so the clues are only ever used by replaying them.
// A draft doesn't say which commission it's for, since each has its own place to be saved.
pub data Draft { clues: List<Clue> = [], page: Int = 0 }
pub Draft is Json

pub fn Draft.story(self, commission: Commission) -> Story {
  claim result.commission == commission and @clues.starts_with(result.clues)
  claim if result.clues.size < @clues.size {
    not can_follow(commission, result.clues, @clues[result.clues.size])
  }

  claim if is_playable(commission, @clues) { result.clues == @clues }

  Story.replay(commission, @clues)
}

// A tab that has been asleep may show an older book than the one that's saved. So choosing and
// rewriting are given the clues that the reader was shown, and leave any other book as it is.

// Ends the unwritten chapter with this clue, if it's on offer.
pub fn Draft.choose(edit self, commission: Commission, shown: [Clue], clue: Clue) {
  claim if (old @story(commission)).clues == shown and can_follow(commission, shown, clue) {
    @clues == shown + [clue] and @page == @clues.size and is_playable(commission, @clues)
  } else {
    identical(self, old self)
  }

  var story = @story(commission)
  if story.clues != shown { return }
  if story.supply(clue) { self = Draft { clues: story.clues, page: story.clues.size } }
}

// The book as it was, open at the chapter that was rewritten, and the clues that were left.
pub type Rewrite { pub readonly earlier: Draft, pub readonly clues_left: List<Clue> }
  claim @earlier.clues.starts_with(@clues_left)

// Takes back this chapter's clue, and all that came after it. Gives none if it left the book alone.
pub fn Draft.rewrite_from(
  edit self,
  commission: Commission,
  shown: [Clue],
  chapter: Int,
) -> Rewrite? {
  require chapter >= 1
  claim (result is not none) == ((old @story(commission)).clues == shown)
  claim if result is some(rewrite) {
    rewrite.earlier.clues == old @clues
      and rewrite.earlier.page == chapter
      and rewrite.clues_left == @clues
  }

  claim if (old @story(commission)).clues == shown {
    (old @clues).starts_with(@clues)
      and @clues.size == min(chapter - 1, old @clues.size)
      and @page == chapter
  } else {
    identical(self, old self)
  }

  if @story(commission).clues != shown { return none }
  earlier = Draft { clues: @clues, page: chapter }
  @clues.truncate(chapter - 1)
  @page = chapter
  Rewrite { earlier, clues_left: @clues }
}

// Brings back the book that was rewritten, unless its clues have changed since.
pub fn Draft.undo(edit self, rewrite: Rewrite) {
  claim if old @clues == rewrite.clues_left {
    self == rewrite.earlier
  } else {
    identical(self, old self)
  }

  // Whichever book is saved, it loses no clue.
  claim @clues.starts_with(old @clues)

  if @clues == rewrite.clues_left { self = rewrite.earlier }
}

test "choosing a clue opens the draft at the chapter that it ends" {
  var draft = Draft { page: 1 }
  expect page_of(draft.story(:original), draft.page) == :unwritten(1)
  draft.choose(:original, [], :salt_water)
  expect page_of(draft.story(:original), draft.page) == :written(1)

  // A second press finds that the first chapter is over.
  draft.choose(:original, [:salt_water], :salt_water)
  expect draft == Draft { clues: [:salt_water], page: 1 }

  _ = draft.rewrite_from(:original, [:salt_water], 1)
  expect draft == Draft { page: 1 }
}

test "a damaged draft opens at a page that exists" {
  draft = Draft { clues: [:salt_water, :salt_water, :ash], page: 99 }
  expect page_of(draft.story(:original), draft.page) == :unwritten(2)
  expect page_of(draft.story(:original), -5) == :prologue
}
