// The editor's commissions. Each is the same mystery, with some things ruled out from the start.
import ./solutions { Guest, Method, Motive, Solution, all_solutions }

// The guest, the method and the motive are those that are ruled out. No story runs longer than the
// last chapter, and the reader's aim is to write one that runs that long.
pub table Commission | guest: Guest? | method: Method? | motive: Motive? | last_chapter: u8 {
  original           | none          | none            | none            | 8
  first              | :teal         | :otter          | none            | 7
  second             | :heron        | :ice_double     | :revenge        | 7
  third              | :snipe        | none            | :fear           | 7
  fourth             | :plover       | :ice_key        | none            | 8
  fifth              | :coot         | none            | none            | 8
  sixth              | :heron        | :fishing_rod    | none            | 8
  seventh            | :bittern      | :ice_key        | none            | 8
  eighth             | :teal         | :fishing_rod    | :love           | 7
}

pub fn Commission.allows(self, solution: Solution) -> Bool {
  @guest != solution.culprit and @method != solution.method and @motive != solution.motive
}

// The solutions that are standing when the Inspector arrives.
pub fn Commission.solutions(self) -> List<Solution> {
  claim result == all_solutions.filter(solution => @allows(solution))
  claim every solution: Solution {
    result.count(other => other == solution) == if @allows(solution) { 1 } else { 0 }
  }

  var kept = List<Solution>()
  for solution in all_solutions {
    if @allows(solution) { kept.push(solution) }
  }

  kept
}

// The eight are numbered from 1. The original has no number.
pub fn Commission.numbered(number: Int) -> Commission? {
  claim (result is not none) == (1 <= number <= 8)
  claim if result is some(commission) { Int(commission) == number }

  if number == 0 { none } else { Commission.all.get(number) }
}
