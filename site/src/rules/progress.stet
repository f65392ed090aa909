// What the reader has won. `written` is every book on the shelf, of whichever commission.
import ./commission { Commission }
import ./library { Book }
import ./solutions { Guest }
import ./story { Story }

// The guests who have been unmasked in the original's last chapter.
pub fn trophies(written: [Book]) -> List<Guest> {
  claim every guest: Guest {
    result.has(guest) == any book in written {
      book.commission == :original and book.clues.size == 8 and book.verdict.culprit == guest
    }
  }

  Guest.all.filter(
    guest => written.any(book => wins(book, :original) and book.verdict.culprit == guest)
  )
}

fn wins(book: Book, commission: Commission) -> Bool {
  book.commission == commission and book.goes_the_distance()
}

pub fn is_won(commission: Commission, written: [Book]) -> Bool {
  claim result == any book in written {
    book.commission == commission and book.clues.size == commission.last_chapter
  }

  written.any(book => wins(book, commission))
}

// The first of the eight that hasn't been won.
pub fn next_commission(written: [Book]) -> Commission? {
  claim if result is some(next) { next != :original and not is_won(next, written) }
  claim every other: Commission {
    if other != :original and not is_won(other, written) {
      result is some(next) and Int(next) <= Int(other)
    }
  }

  Commission.all.first_where(it => it != :original and not is_won(it, written))
}

pub type Progress = not_begun | begun | won

// `story` is the commission's book in progress. A short book on the shelf is a beginning too.
pub fn progress_of(story: Story, written: [Book]) -> Progress {
  claim (result == :won) == is_won(story.commission, written)
  claim (result == :not_begun)
    == (story.clues.is_empty() and every book in written { book.commission != story.commission })

  if is_won(story.commission, written) { return :won }
  has_book = written.any(book => book.commission == story.commission)
  if has_book or not story.clues.is_empty() { :begun } else { :not_begun }
}
