// What the detective can look into, what she can find, and which solutions each finding allows.
import ./commission { Commission }
import ./solutions { Guest, Method, Motive, Solution, all_solutions }

// When two inquiries are equally good, the detective makes the one that comes first here.
pub table Inquiry | witness: Guest? {
  water           | none
  heron           | :heron
  coot            | :coot
  teal            | :teal
  bittern         | :bittern
  plover          | :plover
  snipe           | :snipe
  carpet          | none
  boots           | none
  blotter         | none
  portrait        | none
  dog             | none
  butler          | none
}

pub table Clue     | inquiry: Inquiry {
  icy_water        | :water
  salt_water       | :water
  muddy_water      | :water
  no_romance       | :heron
  love_letter      | :heron
  heron_slips      | :heron
  lantern          | :coot
  empty_grounds    | :coot
  dark_prayer      | :teal
  no_grudges       | :teal
  teal_slips       | :teal
  missing_tonic    | :bittern
  steady_pulses    | :bittern
  silent_night     | :plover
  creaking_hinge   | :plover
  plover_slips     | :plover
  full_larder      | :snipe
  missing_sardines | :snipe
  ash              | :carpet
  clean_carpet     | :carpet
  dry_boots        | :boots
  wet_galoshes     | :boots
  wet_brogues      | :boots
  asking_price     | :blotter
  blank_blotter    | :blotter
  turned_portrait  | :portrait
  staring_portrait | :portrait
  barking_dog      | :dog
  silent_dog       | :dog
  empty_corridor   | :butler
  glint_of_glass   | :butler
  bare_face        | :butler
}

pub fn Inquiry.results(self) -> List<Clue> { Clue.all.filter(clue => clue.inquiry == self) }

// Whether the detective would have found this clue, if this were what had happened.
pub fn Clue.allows(self, solution: Solution) -> Bool {
  Solution { culprit, method, motive } = solution
  match self {
    :icy_water => method is :ice_double | :ice_key
    :salt_water => method is :aquarium | :diving_suit
    :muddy_water => method is :fishing_rod | :otter

    :no_romance => if culprit == :heron { motive == :love } else { motive != :love }
    :love_letter => culprit != :heron and motive == :love
    :heron_slips => culprit == :heron and motive != :love

    :lantern => culprit == :coot or method.is_outdoors()
    :empty_grounds => culprit != :coot and not method.is_outdoors()

    :dark_prayer => if culprit == :teal { motive != :revenge } else { motive == :revenge }
    :no_grudges => culprit != :teal and motive != :revenge
    :teal_slips => culprit == :teal and motive == :revenge

    :missing_tonic => culprit == :bittern or motive == :fear
    :steady_pulses => culprit != :bittern and motive != :fear

    :silent_night => if culprit == :plover {
      method.turns_hinge()
    } else {
      not method.turns_hinge()
    }
    :creaking_hinge => culprit != :plover and method.turns_hinge()
    :plover_slips => culprit == :plover and not method.turns_hinge()

    :full_larder => culprit == :snipe or not method.needs_sardines()
    :missing_sardines => culprit != :snipe and method.needs_sardines()

    :ash => culprit.smokes() and method.enters_room()
    :clean_carpet => not (culprit.smokes() and method.enters_room())

    :dry_boots => not method.is_outdoors()
    :wet_galoshes => method.is_outdoors() and culprit.is_lady()
    :wet_brogues => method.is_outdoors() and not culprit.is_lady()

    :asking_price => motive == :money
    :blank_blotter => motive != :money

    :turned_portrait => motive == :fear and method.enters_room()
    :staring_portrait => not (motive == :fear and method.enters_room())

    :barking_dog => culprit.is_family() or method is :otter | :diving_suit
    :silent_dog => not (culprit.is_family() or method is :otter | :diving_suit)

    :empty_corridor => not method.is_before_locking()
    :glint_of_glass => method.is_before_locking() and culprit.wears_glasses()
    :bare_face => method.is_before_locking() and not culprit.wears_glasses()
  }
}

// Whatever happened, an inquiry has exactly one result. So its clues divide the solutions.
pub proof fn has_one_result(inquiry: Inquiry, solution: Solution) {
  claim any clue: Clue { clue.inquiry == inquiry and clue.allows(solution) }
  claim Clue.all.count(clue => clue.inquiry == inquiry and clue.allows(solution)) == 1
}

pub spec fn tells_apart(inquiry: Inquiry, one: Solution, other: Solution) -> Bool {
  every clue: Clue {
    not (clue.inquiry == inquiry and clue.allows(one) and clue.allows(other))
  }
}

// No two solutions would leave the same clues, so a case can always be closed.
pub proof fn can_be_told_apart(one: Solution, other: Solution) {
  require one != other
  claim any inquiry: Inquiry { tells_apart(inquiry, one, other) }
}

// The innocent always tell the truth. So a lie is something that an innocent witness can say, but
// wouldn't have said of this method and motive, whoever else had been the thief.
pub spec fn is_false_witness(clue: Clue, solution: Solution) -> Bool {
  witness = clue.inquiry.witness else return false
  can_be_honest = any method: Method {
    any motive: Motive { is_said_in_innocence(clue, witness, method, motive) }
  }

  can_be_honest and not is_said_in_innocence(clue, witness, solution.method, solution.motive)
}

spec fn is_said_in_innocence(clue: Clue, witness: Guest, method: Method, motive: Motive) -> Bool {
  any culprit: Guest {
    culprit != witness and clue.allows(Solution { culprit, method, motive })
  }
}

// Whether the clue is a guest's unsupported word, and is false of this solution.
pub fn Clue.is_lie(self, solution: Solution) -> Bool {
  claim if @allows(solution) { result == is_false_witness(self, solution) }

  // Only the thief ever lies.
  claim if result and @allows(solution) { @inquiry.witness == solution.culprit }

  match self {
    :no_romance => solution.motive == :love
    :lantern => not solution.method.is_outdoors()
    :dark_prayer => solution.motive != :revenge
    :missing_tonic => solution.motive != :fear
    :silent_night => solution.method.turns_hinge()
    :full_larder => solution.method.needs_sardines()
    else => false
  }
}

// Whether the clue comes from a guest who is the thief in none of these solutions.
pub fn Clue.has_cleared_witness(self, standing: [Solution]) -> Bool {
  claim result
    == (@inquiry.witness is not none
      and every solution in standing { @inquiry.witness != solution.culprit })

  witness = @inquiry.witness else return false
  standing.all(solution => solution.culprit != witness)
}

// A guest who's called cleared as a chapter opens is never accused, or caught in a lie, however the
// book goes on. So what that chapter concludes from their word is true of the verdict.
pub proof fn can_be_believed(commission: Commission, clues: [Clue], at: Int, verdict: Solution) {
  require 0 <= at < clues.size and fits(commission, clues, verdict)
  require clues[at].has_cleared_witness(left_by(commission, clues[..at]))
  claim clues[at].inquiry.witness != verdict.culprit and not is_false_witness(clues[at], verdict)
  claim if clues[at] == :no_romance { verdict.motive != :love }
  claim if clues[at] == :dark_prayer { verdict.motive == :revenge }
  claim if clues[at] == :missing_tonic { verdict.motive == :fear }
  claim if clues[at] == :silent_night { not verdict.method.turns_hinge() }
}

pub fn all_allow(clues: [Clue], solution: Solution) -> Bool {
  clues.all(clue => clue.allows(solution))
}

// Whether neither the commission nor any of the clues rules the solution out.
pub spec fn fits(commission: Commission, clues: [Clue], solution: Solution) -> Bool {
  commission.allows(solution) and all_allow(clues, solution)
}

// Whether the list has each solution that fits once, and no other. Its size is then the exact
// count.
pub spec fn is_exactly_left(standing: [Solution], commission: Commission, clues: [Clue]) -> Bool {
  every solution: Solution {
    standing.count(other => other == solution)
      == if fits(commission, clues, solution) { 1 } else { 0 }
  }
}

// The solutions that fit the commission and the clues, in the board's order.
pub spec fn fitting(commission: Commission, clues: [Clue]) -> [Solution] {
  latest = clues.last() else return all_solutions.filter(solution => commission.allows(solution))
  fitting(commission, clues[..clues.size - 1]).filter(solution => latest.allows(solution))
}

// The solutions that these clues leave standing.
pub fn left_by(commission: Commission, clues: [Clue]) -> List<Solution> {
  claim is_exactly_left(result, commission, clues)
  claim result == fitting(commission, clues)

  var standing = commission.solutions()
  for at, clue in clues {
    invariant is_exactly_left(standing, commission, clues[..at])

    standing = narrowed(standing, clue)
  }

  standing
}

// Those of the solutions that one more clue leaves standing.
pub fn narrowed(standing: [Solution], clue: Clue) -> List<Solution> {
  claim result == standing.filter(solution => clue.allows(solution))
  claim result.size == survivors(clue, standing)
  claim every solution: Solution {
    result.count(other => other == solution)
      == if clue.allows(solution) { standing.count(other => other == solution) } else { 0 }
  }

  var kept = List<Solution>()
  for solution in standing {
    if clue.allows(solution) { kept.push(solution) }
  }

  kept
}

// How many of these solutions the clue would leave standing.
pub fn survivors(clue: Clue, standing: [Solution]) -> Size {
  standing.count(solution => clue.allows(solution))
}
