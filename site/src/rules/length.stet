// The proof that no story runs past the last chapter. The build searches every story, and the
// search's claim says what its answer means.
import ./clues { Clue, fitting }
import ./library { last_chapter }
import ./story { Story, can_follow, is_playable }

// Whatever the reader chooses, the case is closed by the end of the last chapter.
pub proof fn ends_in_time(story: Story) {
  claim story.clues.size <= last_chapter
  claim if story.clues.size == last_chapter { story.is_closed() }

  if story.clues.size < last_chapter { return }
  closed_by_last_chapter(story.clues)
}

proof fn closed_by_last_chapter(clues: [Clue]) {
  require is_playable(clues) and clues.size >= last_chapter
  claim clues.size == last_chapter and fitting(clues).size == 1

  stays_in_time(clues, last_chapter)
  if clues.size > last_chapter { prove can_follow(clues[..last_chapter], clues[last_chapter]) }
}

// Every story that goes on from these clues is closed within this many more chapters.
spec fn closes_within(clues: [Clue], chapters: Int) -> Bool {
  claim if result and chapters == 0 { fitting(clues).size == 1 }

  if chapters <= 0 { return fitting(clues).size == 1 }
  every clue: Clue {
    if can_follow(clues, clue) { closes_within(clues + [clue], chapters - 1) }
  }
}

fn always_closes(story: Story, chapters: u8) -> Bool {
  claim if result { closes_within(story.clues, chapters) }

  if chapters == 0 { return story.is_closed() }
  for offer in story.offers() {
    var longer = story
    longer.supply(offer.clue)
    if not always_closes(longer, chapters - 1) { return false }
  }

  true
}

// A proof sees a constant's value, and not the call that made it. So the type says what it means.
type Search { has_passed: Bool }
  claim if @has_passed { closes_within([], last_chapter) }

const search: Search = Search { has_passed: always_closes(Story(), last_chapter) }

proof fn stays_in_time(clues: [Clue], written: Int) {
  require is_playable(clues) and 0 <= written <= min(clues.size, last_chapter)
  claim closes_within(clues[..written], last_chapter - written)

  prove search.has_passed

  if written == 0 { return }
  stays_in_time(clues, written - 1)
  prove can_follow(clues[..written - 1], clues[written - 1])
}
