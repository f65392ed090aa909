// Where a short book went wrong, and what the reader can learn from it.
import ./clues { Clue, fitting, left_by }
import ./commission { Commission }
import ./library { Book, books }
import ./solutions { Guest }
import ./tally { in_play }

// How much of the case is still open.
pub data Field { solutions: Size, suspects: Size }

spec fn is_left_by(field: Field, commission: Commission, clues: [Clue]) -> Bool {
  field.solutions == fitting(commission, clues).size
    and field.suspects
      == Guest.all.count(guest => fitting(commission, clues).any(it => it.culprit == guest))
}

fn field_left_by(commission: Commission, clues: [Clue]) -> Field {
  claim is_left_by(result, commission, clues)

  standing = left_by(commission, clues)
  Field { solutions: standing.size, suspects: in_play(standing).guests.size }
}

// `taken` is what the reader's clue left, and `missed` is what the best offer that could have
// lasted would have left.
pub data Mistake { chapter: Int, taken: Field, missed: Field }

// Gives none for a book that goes the distance.
pub fn mistake_in(book: Book) -> Mistake? {
  claim if result is some(mistake) {
    is_left_by(mistake.taken, book.commission, book.clues[..mistake.chapter])
  }

  // What was missed is the same chapter of a full-length book that had been the same until then.
  claim if result is some(mistake) {
    any other in books {
      other.goes_the_distance()
        and other.begins(book.commission, book.clues[..mistake.chapter - 1])
        and is_left_by(mistake.missed, book.commission, other.clues[..mistake.chapter])
    }
  }

  // No other such book left more solutions in that chapter, or as many and more suspects.
  claim if result is some(mistake) {
    every other in books {
      if other.goes_the_distance()
          and other.begins(book.commission, book.clues[..mistake.chapter - 1]) {
        field = field_left_by(book.commission, other.clues[..mistake.chapter])
        (field.solutions, field.suspects) <= (mistake.missed.solutions, mistake.missed.suspects)
      }
    }
  }

  chapter = try book.turning_point()
  earlier = book.clues[..chapter - 1]
  lasting =
    books.filter(other => other.goes_the_distance() and other.begins(book.commission, earlier))
  best = lasting.max_by(other => {
    field = field_left_by(book.commission, other.clues[..chapter])
    (field.solutions, field.suspects)
  }) else panic("the last chapter was in reach until the turning point")

  Mistake {
    chapter,
    taken: field_left_by(book.commission, book.clues[..chapter]),
    missed: field_left_by(book.commission, best.clues[..chapter]),
  }
}

pub type Advice = keep_more_solutions | keep_more_suspects | ask_the_editor

pub fn Mistake.advice(self) -> Advice {
  claim (result == :keep_more_solutions) == (@missed.solutions > @taken.solutions)
  claim (result == :ask_the_editor)
    == (@missed.solutions <= @taken.solutions and @missed.suspects <= @taken.suspects)

  // Nobody is warned off the larger number when that would have saved the book, or told to keep
  // more suspects when that wouldn't have.
  claim if result == :keep_more_suspects {
    @taken.solutions >= @missed.solutions and @taken.suspects < @missed.suspects
  }

  if @missed.solutions > @taken.solutions { return :keep_more_solutions }
  if @missed.suspects > @taken.suspects { :keep_more_suspects } else { :ask_the_editor }
}
