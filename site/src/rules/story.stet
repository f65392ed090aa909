// A mystery as far as it has been written: a clue for each chapter, and the solutions that are
// left.
import ./clues {
  Clue, Inquiry, all_allow, fits, fitting, has_one_result, is_exactly_left, left_by, narrowed,
  survivors,
}
import ./commission { Commission }
import ./detective { best_inquiry, is_best, makes_progress }
import ./solutions { Solution }

pub type Story {
  pub readonly commission: Commission,
  pub readonly clues: List<Clue>,
  pub readonly standing: List<Solution>,
}
  claim is_exactly_left(@standing, @commission, @clues)
  claim not @standing.is_empty()
  claim @standing == fitting(@commission, @clues)
  // However a story was come by, every clue in it was on offer in its chapter.
  claim is_playable(@commission, @clues)

// The case is still open, and the clue is a possible result of the best inquiry.
pub spec fn can_follow(commission: Commission, earlier: [Clue], clue: Clue) -> Bool {
  standing = fitting(commission, earlier)
  standing.size != 1 and is_best(clue.inquiry, standing) and survivors(clue, standing) > 0
}

pub spec fn is_playable(commission: Commission, clues: [Clue]) -> Bool {
  every at in 0..clues.size { can_follow(commission, clues[..at], clues[at]) }
}

// A result that the reader may choose, and how many solutions it would leave.
pub data Offer { key clue: Clue, count: Size }

pub fn Story.new(commission: Commission) -> Story {
  claim result.commission == commission and result.clues.is_empty()

  Story { commission, clues: [], standing: left_by(commission, []) }
}

// What a commission rules out is never counted, and so is never accused.
pub proof fn stays_ruled_out(story: Story, solution: Solution) {
  require story.standing.has(solution)
  claim story.commission.guest != solution.culprit
  claim story.commission.method != solution.method
  claim story.commission.motive != solution.motive
}

pub fn Story.is_closed(self) -> Bool { @standing.size == 1 }

// What happened, once only one solution is left.
pub fn Story.verdict(self) -> Solution? {
  claim (result is not none) == @is_closed()
  claim if result is some(verdict) {
    every solution: Solution { fits(@commission, @clues, solution) == (solution == verdict) }
  }

  if @is_closed() { @standing[0] } else { none }
}

pub fn Story.next_inquiry(self) -> Inquiry {
  claim is_best(result, @standing)

  best_inquiry(@standing)
}

// An open case offers every result of the detective's inquiry that's still possible.
pub fn Story.is_offered(self, clue: Clue) -> Bool {
  claim result == can_follow(@commission, @clues, clue)

  not @is_closed() and clue.inquiry == @next_inquiry() and survivors(clue, @standing) > 0
}

pub fn Story.offers(self) -> List<Offer> {
  claim never panics
  claim terminates
  claim every clue: Clue { result.any(offer => offer.clue == clue) == @is_offered(clue) }
  claim every clue: Clue { result.count(offer => offer.clue == clue) <= 1 }
  claim every offer in result { offer.count >= 1 }
  claim every offer in result { offer.count == survivors(offer.clue, @standing) }

  // No other inquiry would have divided the solutions better.
  claim every offer in result { is_best(offer.clue.inquiry, @standing) }

  if @is_closed() { return [] }
  inquiry = @next_inquiry()
  offered = Clue.all.filter(clue => clue.inquiry == inquiry and survivors(clue, @standing) > 0)
  offered.map(clue => Offer { clue, count: survivors(clue, @standing) })
}

// The reader is never stuck, and can steer towards any solution that's still standing.
pub proof fn can_steer(story: Story, solution: Solution) {
  require not story.is_closed() and story.standing.has(solution)
  claim any clue: Clue {
    clue.allows(solution) and if story.is_offered(clue) returns is_offered { is_offered }
  }

  has_one_result(story.next_inquiry(), solution)
}

// Writes the next chapter. Returns false, and changes nothing, if the clue isn't on offer.
pub fn Story.supply(edit self, clue: Clue) -> ignorable Bool {
  claim result == old @is_offered(clue)
  claim @commission == old @commission
  claim if result { @clues == old @clues + [clue] } else { identical(self, old self) }

  // The count that was offered is the count that's left.
  claim if result { @standing.size == survivors(clue, old @standing) }

  // No chapter is wasted, so every story ends.
  claim if result { @standing.size < old @standing.size }

  if not @is_offered(clue) { return false }
  proof makes_progress(@standing)
  @clues.push(clue)
  @standing = narrowed(@standing, clue)
  true
}

// The story that these clues tell, up to the first that couldn't have been chosen.
pub fn Story.replay(commission: Commission, clues: [Clue]) -> Story {
  claim never panics
  claim terminates
  claim result.commission == commission and clues.starts_with(result.clues)
  claim if result.clues.size < clues.size {
    not can_follow(commission, result.clues, clues[result.clues.size])
  }

  claim if is_playable(commission, clues) { result.clues == clues }

  var story = Story(commission)
  for clue in clues {
    if not story.supply(clue) { break }
  }

  story
}

// A solution ends only one story in a commission. That's why a shelf can keep a book as just its
// verdict.
pub proof fn verdict_tells_the_story(one: Story, other: Story, verdict: Solution) {
  require one.commission == other.commission
  require one.verdict() == verdict and other.verdict() == verdict
  claim one.clues == other.clues

  commission = one.commission
  shorter = min(one.clues.size, other.clues.size)
  run_together(commission, one.clues, other.clues, verdict, shorter)
  if shorter < one.clues.size {
    prove can_follow(commission, other.clues, one.clues[shorter])
  }

  if shorter < other.clues.size {
    prove can_follow(commission, one.clues, other.clues[shorter])
  }
}

// Two stories that fit the same solution agree for as long as both last, since the detective makes
// the same inquiry in each, and it has only one result.
proof fn run_together(
  commission: Commission,
  one: [Clue],
  other: [Clue],
  solution: Solution,
  chapters: Int,
) {
  require is_playable(commission, one) and all_allow(one, solution)
  require is_playable(commission, other) and all_allow(other, solution)
  require 0 <= chapters <= min(one.size, other.size)
  claim one[..chapters] == other[..chapters]

  if chapters == 0 { return }
  at = chapters - 1
  run_together(commission, one, other, solution, at)

  // Both clues are results of the one best inquiry, and only one of its results fits the solution.
  prove can_follow(commission, one[..at], one[at]) and can_follow(commission, one[..at], other[at])
  has_one_result(one[at].inquiry, solution)
}
