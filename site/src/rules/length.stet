// The proof that no story runs past its commission's last chapter. The build searches every story,
// and the search's claim says what its answer means.
import ./clues { Clue, fitting }
import ./commission { Commission }
import ./story { Story, can_follow, is_playable }

// Whatever the reader chooses, the case is closed by the end of the last chapter.
pub proof fn ends_in_time(story: Story) {
  claim story.clues.size <= story.commission.last_chapter
  claim if story.clues.size == story.commission.last_chapter { story.is_closed() }

  if story.clues.size < story.commission.last_chapter { return }
  closed_by_last_chapter(story.commission, story.clues)
}

proof fn closed_by_last_chapter(commission: Commission, clues: [Clue]) {
  require is_playable(commission, clues) and clues.size >= commission.last_chapter
  claim clues.size == commission.last_chapter and fitting(commission, clues).size == 1

  last_chapter = commission.last_chapter
  stays_in_time(commission, clues, last_chapter)
  if clues.size > last_chapter {
    prove can_follow(commission, clues[..last_chapter], clues[last_chapter])
  }
}

// Every story that goes on from these clues is closed within this many more chapters.
spec fn closes_within(commission: Commission, clues: [Clue], chapters: Int) -> Bool {
  claim if result and chapters == 0 { fitting(commission, clues).size == 1 }

  if chapters <= 0 { return fitting(commission, clues).size == 1 }
  every clue: Clue {
    if can_follow(commission, clues, clue) {
      closes_within(commission, clues + [clue], chapters - 1)
    }
  }
}

fn always_closes(story: Story, chapters: u8) -> Bool {
  claim if result { closes_within(story.commission, story.clues, chapters) }

  if chapters == 0 { return story.is_closed() }
  for offer in story.offers() {
    var longer = story
    longer.supply(offer.clue)
    if not always_closes(longer, chapters - 1) { return false }
  }

  true
}

// A proof sees a constant's value, and not the call that made it. So the type says what it means.
type Search { has_passed: Bool }
  claim if @has_passed {
    every commission: Commission { closes_within(commission, [], commission.last_chapter) }
  }

const search: Search = Search {
  has_passed: Commission.all.all(it => always_closes(Story(it), it.last_chapter)),
}

proof fn stays_in_time(commission: Commission, clues: [Clue], written: Int) {
  require is_playable(commission, clues)
    and 0 <= written <= min(clues.size, commission.last_chapter)
  claim closes_within(commission, clues[..written], commission.last_chapter - written)

  prove search.has_passed

  if written == 0 { return }
  stays_in_time(commission, clues, written - 1)
  prove can_follow(commission, clues[..written - 1], clues[written - 1])
}
