// The proofs that no story runs past its commission's last chapter, and that some story reaches it.
// The build searches every story, and the search's claim says what its answer means.
import ./clues { Clue, fitting }
import ./commission { Commission }
import ./library { books }
import ./story { Story, can_follow, is_playable }

// Whatever the reader chooses, the case is closed by the end of the last chapter.
pub proof fn ends_in_time(story: Story) {
  claim story.clues.size <= story.commission.last_chapter
  claim if story.clues.size == story.commission.last_chapter { story.is_closed() }

  if story.clues.size < story.commission.last_chapter { return }
  closed_by_last_chapter(story.commission, story.clues)
}

proof fn closed_by_last_chapter(commission: Commission, clues: [Clue]) {
  require is_playable(commission, clues) and clues.size >= commission.last_chapter
  claim clues.size == commission.last_chapter and fitting(commission, clues).size == 1

  last_chapter = commission.last_chapter
  stays_in_time(commission, clues, last_chapter)
  if clues.size > last_chapter {
    prove can_follow(commission, clues[..last_chapter], clues[last_chapter])
  }
}

// Every story that goes on from these clues is closed within this many more chapters.
spec fn closes_within(commission: Commission, clues: [Clue], chapters: Int) -> Bool {
  claim if result and chapters == 0 { fitting(commission, clues).size == 1 }

  if chapters <= 0 { return fitting(commission, clues).size == 1 }
  every clue: Clue {
    if can_follow(commission, clues, clue) {
      closes_within(commission, clues + [clue], chapters - 1)
    }
  }
}

fn always_closes(story: Story, chapters: u8) -> Bool {
  claim if result { closes_within(story.commission, story.clues, chapters) }

  if chapters == 0 { return story.is_closed() }
  offers = story.offers()
  for at, offer in offers {
    invariant every tried in offers[..at] {
      closes_within(story.commission, story.clues + [tried.clue], chapters - 1)
    }

    var longer = story
    longer.supply(offer.clue)
    prove longer.commission == story.commission and longer.clues == story.clues + [offer.clue]
    if not always_closes(longer, chapters - 1) { return false }
  }

  prove every clue: Clue {
    if can_follow(story.commission, story.clues, clue) {
      closes_within(story.commission, story.clues + [clue], chapters - 1)
    }
  }

  true
}

// A proof sees a constant's value, and not the call that made it. So the type says what it means.
type Search { has_passed: Bool }
  claim if @has_passed {
    every commission: Commission { closes_within(commission, [], commission.last_chapter) }
  }

const search: Search = Search {
  has_passed: Commission.all.all(it => always_closes(Story(it), it.last_chapter)),
}

proof fn stays_in_time(commission: Commission, clues: [Clue], written: Int) {
  require is_playable(commission, clues)
    and 0 <= written <= min(clues.size, commission.last_chapter)
  claim closes_within(commission, clues[..written], commission.last_chapter - written)

  prove search.has_passed

  if written == 0 { return }
  stays_in_time(commission, clues, written - 1)
  prove can_follow(commission, clues[..written - 1], clues[written - 1])
}

// A Story is always one that a reader could have written, so these show that each can be won.
const winners: List<Story> = Commission.all.filter_map(commission => {
  book = try books.first_where(it => it.commission == commission and it.goes_the_distance())
  Story.replay(commission, book.clues)
})

claim every commission: Commission {
  winners.any(
    story => story.commission == commission
      and story.is_closed()
      and story.clues.size == commission.last_chapter
  )
}
