// A mystery as far as it has been written: a clue for each chapter, and the solutions that are
// left.
import ./clues {
  Clue, Inquiry, all_allow, has_one_result, is_exactly_left, left_by, narrowed, survivors,
}
import ./detective { best_inquiry, is_best, makes_progress }
import ./solutions { Solution }

pub type Story { pub readonly clues: List<Clue>, pub readonly standing: List<Solution> }
  claim is_exactly_left(@standing, @clues)
  claim not @standing.is_empty()

// A result that the reader may choose, and how many solutions it would leave.
pub data Offer { key clue: Clue, count: Size }

pub fn Story.new() -> Story {
  claim result.clues.is_empty()

  Story { clues: [], standing: left_by([]) }
}

pub fn Story.is_closed(self) -> Bool { @standing.size == 1 }

// What happened, once only one solution is left.
pub fn Story.verdict(self) -> Solution? {
  claim (result is not none) == @is_closed()
  claim if result is some(verdict) {
    every solution: Solution { all_allow(@clues, solution) == (solution == verdict) }
  }

  if @is_closed() { @standing[0] } else { none }
}

pub fn Story.next_inquiry(self) -> Inquiry {
  claim is_best(result, @standing)

  best_inquiry(@standing)
}

// An open case offers every result of the detective's inquiry that's still possible.
pub fn Story.is_offered(self, clue: Clue) -> Bool {
  not @is_closed() and clue.inquiry == @next_inquiry() and survivors(clue, @standing) > 0
}

pub fn Story.offers(self) -> List<Offer> {
  claim every clue: Clue { result.any(offer => offer.clue == clue) == @is_offered(clue) }
  claim every offer in result { offer.count >= 1 }
  claim every offer in result { offer.count == survivors(offer.clue, @standing) }

  // No other inquiry would have divided the solutions better.
  claim every offer in result { is_best(offer.clue.inquiry, @standing) }

  if @is_closed() { return [] }
  inquiry = @next_inquiry()
  offered = Clue.all.filter(clue => clue.inquiry == inquiry and survivors(clue, @standing) > 0)
  offered.map(clue => Offer { clue, count: survivors(clue, @standing) })
}

// The reader is never stuck, and can steer towards any solution that's still standing.
pub proof fn can_steer(story: Story, solution: Solution) {
  require not story.is_closed() and story.standing.has(solution)
  claim any clue: Clue {
    clue.allows(solution) and if story.is_offered(clue) returns is_offered { is_offered }
  }

  has_one_result(story.next_inquiry(), solution)
}

// Writes the next chapter. Returns false, and changes nothing, if the clue isn't on offer.
pub fn Story.supply(edit self, clue: Clue) -> ignorable Bool {
  claim result == old @is_offered(clue)
  claim if result { @clues == old @clues + [clue] } else { identical(self, old self) }

  // The count that was offered is the count that's left.
  claim if result { @standing.size == survivors(clue, old @standing) }

  // No chapter is wasted, so every story ends.
  claim if result { @standing.size < old @standing.size }

  if not @is_offered(clue) { return false }
  proof makes_progress(@standing)
  @clues.push(clue)
  @standing = narrowed(@standing, clue)
  true
}

// The story that these clues tell, up to the first that couldn't have been chosen.
pub fn Story.replay(clues: [Clue]) -> Story {
  var story = Story()
  for clue in clues {
    if not story.supply(clue) { break }
  }

  story
}
