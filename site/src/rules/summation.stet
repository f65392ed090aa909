// The detective's closing argument: which clues she cites, in what order, and what each rules out.
import ./clues { Clue, all_allow, fits, is_false_witness, left_by }
import ./commission { Commission }
import ./solutions { Solution }
import ./story { Story }

// `cited` are the clues that her argument rests on, and `red_herrings` are the rest.
pub data Summation { verdict: Solution, cited: List<Clue>, red_herrings: List<Clue> }

pub fn sum_up(story: Story) -> Summation? {
  claim never panics
  claim terminates
  claim (result is not none) == story.is_closed()

  // The verdict agrees with the commission, and with every clue.
  claim if result is some(it) { fits(story.commission, story.clues, it.verdict) }

  // She never accuses a guest, a method or a motive that was ruled out before she came.
  claim if result is some(it) {
    story.commission.guest != it.verdict.culprit
      and story.commission.method != it.verdict.method
      and story.commission.motive != it.verdict.motive
  }

  // She mentions every one of the reader's clues, and no other.
  claim if result is some(it) {
    every clue: Clue {
      story.clues.has(clue) == (it.cited.has(clue) or it.red_herrings.has(clue))
    }
  }

  // She needs no new fact, since the clues that she cites leave no other solution in the
  // commission.
  claim if result is some(it) { settles(story.commission, it.cited, it.verdict) }

  // She needs each clue that she cites, so no red herring is passed off as part of her argument.
  claim if result is some(it) {
    every clue in it.cited { is_needed(clue, story.commission, it.cited, it.verdict) }
  }

  // She doesn't argue from a clue that she has set aside.
  claim if result is some(it) {
    every clue in it.cited { not it.red_herrings.has(clue) }
  }

  verdict = try story.verdict()
  needed = without_red_herrings(story.commission, story.clues, verdict)
  cited = needed.sorted_by(clue => suspense(clue, verdict))
  Summation { verdict, cited, red_herrings: story.clues.filter(clue => not needed.has(clue)) }
}

// Whether her step for this clue may say that its witness has already been cleared. The two lists
// are the clues that come before it in the book, and in her argument.
pub fn calls_cleared(
  commission: Commission,
  earlier_chapters: [Clue],
  earlier_steps: [Clue],
  clue: Clue,
) -> Bool {
  spec witness = clue.inquiry.witness
  claim result
    == (witness is not none and every solution: Solution {
      if witness == solution.culprit {
        not fits(commission, earlier_chapters, solution)
          and not fits(commission, earlier_steps, solution)
      }
    })

  // A reader who follows her argument on the board never finds that guest still a suspect.
  claim if result {
    every solution in left_by(commission, earlier_steps) { witness != solution.culprit }
  }

  clue.has_cleared_witness(left_by(commission, earlier_chapters))
    and clue.has_cleared_witness(left_by(commission, earlier_steps))
}

// The chapter in which the thief told her something that the verdict shows to be false.
pub fn chapter_of_lie(clues: [Clue], verdict: Solution) -> Int? {
  spec agrees = all_allow(clues, verdict)
  claim if agrees {
    (result is not none) == any clue in clues { is_false_witness(clue, verdict) }
  }

  claim if agrees and result is some(chapter) {
    1 <= chapter <= clues.size
      and is_false_witness(clues[chapter - 1], verdict)
      and clues[chapter - 1].inquiry.witness == verdict.culprit
  }

  1 + try clues.find_where(clue => clue.is_lie(verdict))
}

spec fn settles(commission: Commission, clues: [Clue], verdict: Solution) -> Bool {
  every solution: Solution {
    if fits(commission, clues, solution) { solution == verdict }
  }
}

// Without this clue, the others would leave another solution.
spec fn is_needed(clue: Clue, commission: Commission, clues: [Clue], verdict: Solution) -> Bool {
  any solution: Solution {
    solution != verdict
      and commission.allows(solution)
      and every other in clues { other == clue or other.allows(solution) }
  }
}

// Drops each clue that the others can do without, beginning with the latest.
fn without_red_herrings(commission: Commission, clues: [Clue], verdict: Solution) -> List<Clue> {
  proved require settles(commission, clues, verdict)
  claim settles(commission, result, verdict)
  claim every clue in result {
    clues.has(clue) and is_needed(clue, commission, result, verdict)
  }

  var needed: List<Clue> = clues
  for at, clue in reverse clues {
    invariant every kept in needed {
      clues[..at].has(kept) or is_needed(kept, commission, needed, verdict)
    }

    others = needed.filter(other => other != clue)
    if left_by(commission, others).all(solution => solution == verdict) { needed = others }
  }

  needed
}

// She begins with the evidence, goes on to the witnesses, and saves the thief's own words for last.
fn suspense(clue: Clue, verdict: Solution) -> Int {
  witness = clue.inquiry.witness else return 0
  if witness == verdict.culprit { 2 } else { 1 }
}
