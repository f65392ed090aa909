import ./library { books, ending_in }
import ./solutions { Solution }

test "a trophy needs a book of full length" {
  short = Solution { culprit: :teal, method: :diving_suit, motive: :revenge }
  long = Solution { culprit: :plover, method: :fishing_rod, motive: :fear }
  expect trophies([long, short, long].map(verdict => ending_in(:original, verdict))) == [:plover]
}

test "a book wins the trophy of its own thief, and only if it has the original's eight chapters" {
  for book in books {
    if book.commission == :original and book.clues.size == 8 {
      expect trophies([book]) == [book.verdict.culprit]
    } else {
      expect trophies([book]) == []
    }
  }
}

expect next_commission([]) == :first and next_commission(books) is none
expect next_commission(books.filter(book => book.commission != :original)) is none
expect next_commission(books.filter(book => book.clues.size == 7)) == :fourth
