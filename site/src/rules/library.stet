// Every book that can be written. The detective always makes the same choice in the same position,
// so each of a commission's solutions is the end of exactly one of its stories.
import ./clues { Clue }
import ./commission { Commission }
import ./solutions { Solution }
import ./story { Story }

// Each commission's books are numbered from 1.
pub data Book { commission: Commission, number: Int, verdict: Solution, clues: List<Clue> }

pub const books: List<Book> = Commission.all.flat_map(write_every_book)

fn write_every_book(commission: Commission) -> List<Book> {
  var written = List<Book>()
  write_endings(Story(commission), edit written)
  written
}

fn write_endings(story: Story, edit written: List<Book>) {
  if story.verdict() is some(verdict) {
    number = written.size + 1
    written.push(Book { commission: story.commission, number, verdict, clues: story.clues })
  }

  for offer in story.offers() {
    var longer = story
    longer.supply(offer.clue)
    write_endings(longer, edit written)
  }
}

claim every commission: Commission {
  every solution: Solution {
    books.count(book => book.commission == commission and book.verdict == solution)
      == if commission.allows(solution) { 1 } else { 0 }
  }
}

claim every book in books { book.clues.size <= book.commission.last_chapter }

pub fn numbered(commission: Commission, number: Int) -> Book? {
  claim (result is none)
    == not books.any(book => book.commission == commission and book.number == number)
  claim if result is some(book) {
    books.has(book) and book.commission == commission and book.number == number
  }

  books.first_where(book => book.commission == commission and book.number == number)
}

pub fn ending_in(commission: Commission, verdict: Solution) -> Book {
  require commission.allows(verdict)
  claim books.has(result) and result.commission == commission and result.verdict == verdict

  books.first_where(book => book.commission == commission and book.verdict == verdict)
    else panic("every solution that a commission allows has a book")
}

pub fn Book.goes_the_distance(self) -> Bool { @clues.size == @commission.last_chapter }

pub fn Book.begins(self, commission: Commission, clues: [Clue]) -> Bool {
  @commission == commission and @clues.starts_with(clues)
}

// The most chapters that a story can have, if it begins with these clues.
pub fn reach(commission: Commission, clues: [Clue]) -> Size {
  continuations = books.filter(book => book.begins(commission, clues))
  continuations.map(book => book.clues.size).max() else panic("no story begins that way")
}

// The chapter whose clue put the last chapter out of reach, if one did.
pub fn Book.turning_point(self) -> Int? {
  claim if result is some(chapter) { 1 <= chapter <= @clues.size }

  for chapter in 1..=@clues.size {
    if reach(@commission, @clues[..chapter]) < @commission.last_chapter { return chapter }
  }

  none
}
