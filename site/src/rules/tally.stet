// Which guests, methods and motives are still in play, and which of them a clue takes out of it.
import ./solutions { Guest, Method, Motive, Solution }

pub data Tally { guests: List<Guest>, methods: List<Method>, motives: List<Motive> }

// The guests, methods and motives that are part of at least one of these solutions.
pub fn in_play(standing: [Solution]) -> Tally {
  claim every guest: Guest {
    result.guests.has(guest) == standing.any(it => it.culprit == guest)
  }

  claim result.guests.size == Guest.all.count(guest => standing.any(it => it.culprit == guest))

  claim every method: Method {
    result.methods.has(method) == standing.any(it => it.method == method)
  }

  claim every motive: Motive {
    result.motives.has(motive) == standing.any(it => it.motive == motive)
  }

  Tally {
    guests: Guest.all.filter(guest => standing.any(it => it.culprit == guest)),
    methods: Method.all.filter(method => standing.any(it => it.method == method)),
    motives: Motive.all.filter(motive => standing.any(it => it.motive == motive)),
  }
}

// Those that were in play before, and aren't any longer.
pub fn ruled_out(earlier: [Solution], later: [Solution]) -> Tally {
  claim every guest: Guest {
    result.guests.has(guest)
      == (earlier.any(it => it.culprit == guest) and not later.any(it => it.culprit == guest))
  }

  claim every method: Method {
    result.methods.has(method)
      == (earlier.any(it => it.method == method) and not later.any(it => it.method == method))
  }

  claim every motive: Motive {
    result.motives.has(motive)
      == (earlier.any(it => it.motive == motive) and not later.any(it => it.motive == motive))
  }

  // Nobody is called innocent, and nothing is called impossible, while a solution says otherwise.
  claim every solution in later {
    not result.guests.has(solution.culprit)
      and not result.methods.has(solution.method)
      and not result.motives.has(solution.motive)
  }

  (was, now) = (in_play(earlier), in_play(later))
  Tally {
    guests: was.guests.filter(guest => not now.guests.has(guest)),
    methods: was.methods.filter(method => not now.methods.has(method)),
    motives: was.motives.filter(motive => not now.motives.has(motive)),
  }
}

test "a clue rules out only what was still in play" {
  earlier = [
    Solution { culprit: :coot, method: :otter, motive: :love },
    Solution { culprit: :teal, method: :otter, motive: :fear },
    Solution { culprit: :teal, method: :ice_key, motive: :love },
  ]
  expect ruled_out(earlier, earlier[1..]) == Tally { guests: [:coot], methods: [], motives: [] }
  expect ruled_out(earlier, earlier[..1])
    == Tally { guests: [:teal], methods: [:ice_key], motives: [:fear] }
}
