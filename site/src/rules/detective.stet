// How the detective chooses what to look into next.
import ./clues { Clue, Inquiry, can_be_told_apart, survivors, tells_apart }
import ./solutions { Solution }

// The most solutions that any result of the inquiry would leave standing.
pub fn worst_case(inquiry: Inquiry, standing: [Solution]) -> Size {
  claim every clue: Clue {
    if clue.inquiry == inquiry { survivors(clue, standing) <= result }
  }

  claim any clue: Clue {
    clue.inquiry == inquiry and survivors(clue, standing) == result
  }

  counts = inquiry.results().map(clue => survivors(clue, standing))
  counts.max() else panic("every inquiry has a result")
}

// How many solutions the inquiry would leave on average, if all were equally likely. It's
// multiplied by their number, to keep it whole.
fn average_case(inquiry: Inquiry, standing: [Solution]) -> i128 {
  claim never panics
  claim terminates
  claim result == squared_shares(inquiry, standing)

  shares = inquiry.results().map(clue => survivors(clue, standing))
  shares.sum(share => i128(share) * share)
}

// Each solution in a share would leave that whole share standing.
pub spec fn squared_shares(inquiry: Inquiry, standing: [Solution]) -> Int {
  results = Clue.all.filter(clue => clue.inquiry == inquiry)
  results.sum(clue => survivors(clue, standing) * survivors(clue, standing))
}

// No other inquiry has a smaller worst case, or the same one and a better average, or is as good on
// both and comes earlier in the table. So just one inquiry is the best.
pub spec fn is_best(inquiry: Inquiry, standing: [Solution]) -> Bool {
  every other: Inquiry {
    (worst_case(inquiry, standing), squared_shares(inquiry, standing), Int(inquiry))
      <= (worst_case(other, standing), squared_shares(other, standing), Int(other))
  }
}

// The reader chooses the result and is working against her, so she plans for the worst one. Between
// inquiries whose worst is the same, she takes the one that's better on average.
pub fn best_inquiry(standing: [Solution]) -> Inquiry {
  claim never panics
  claim terminates
  claim every other: Inquiry { worst_case(result, standing) <= worst_case(other, standing) }
  claim is_best(result, standing)

  best =
    Inquiry.all.min_by(inquiry => (worst_case(inquiry, standing), average_case(inquiry, standing)))
  best else panic("there are inquiries")
}

// While two solutions differ, every result of her inquiry rules something out.
pub proof fn makes_progress(standing: [Solution]) {
  require standing.size >= 2 and standing[0] != standing[1]
  claim worst_case(best_inquiry(standing), standing) < standing.size

  can_be_told_apart(standing[0], standing[1])
  prove every inquiry: Inquiry {
    if tells_apart(inquiry, standing[0], standing[1]) {
      worst_case(inquiry, standing) < standing.size
    }
  }
}
