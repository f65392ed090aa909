// Every book that can be written. The detective always makes the same choice in the same position,
// so each solution is the end of exactly one story.
import ./clues { Clue }
import ./solutions { Solution }
import ./story { Story }

// No story runs longer than this, and the reader's aim is to write one that runs this long.
pub const last_chapter = 8

pub data Book { key number: Int, verdict: Solution, clues: List<Clue> }

pub const books: List<Book> = write_every_book()

fn write_every_book() -> List<Book> {
  var written = List<Book>()
  write_endings(Story(:original), edit written)
  written
}

fn write_endings(story: Story, edit written: List<Book>) {
  if story.verdict() is some(verdict) {
    written.push(Book { number: written.size + 1, verdict, clues: story.clues })
  }

  for offer in story.offers() {
    var longer = story
    longer.supply(offer.clue)
    write_endings(longer, edit written)
  }
}

claim every solution: Solution { books.count(book => book.verdict == solution) == 1 }
claim every book in books { book.clues.size <= last_chapter }

pub fn numbered(number: Int) -> Book? {
  claim (result is none) == not books.any(book => book.number == number)
  claim if result is some(book) { books.has(book) and book.number == number }

  books.first_where(book => book.number == number)
}

pub fn ending_in(verdict: Solution) -> Book {
  claim books.has(result) and result.verdict == verdict

  books.first_where(book => book.verdict == verdict) else panic("every solution has a book")
}

pub fn Book.goes_the_distance(self) -> Bool { @clues.size == last_chapter }

// The most chapters that a story can have, if it begins with these clues.
pub fn reach(clues: [Clue]) -> Size {
  continuations = books.filter(book => book.clues.starts_with(clues))
  continuations.map(book => book.clues.size).max() else panic("no story begins that way")
}

// The chapter whose clue put the last chapter out of reach, if one did.
pub fn Book.turning_point(self) -> Int? {
  for chapter in 1..=@clues.size {
    if reach(@clues[..chapter]) < last_chapter { return chapter }
  }

  none
}
