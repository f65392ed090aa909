// The books that the reader has finished in one commission.
import json { Json }
import ./commission { Commission }
import ./library { Book, books, ending_in }
import ./solutions { Solution }

// A book is saved as its verdict, which is enough to tell its whole story.
pub data Shelf { verdicts: List<Solution> = [] }
pub Shelf is Json

pub fn Shelf.add(edit self, verdict: Solution) {
  claim @verdicts.has(verdict) and every earlier in old @verdicts { @verdicts.has(earlier) }
  claim every kept in @verdicts { kept == verdict or (old @verdicts).has(kept) }

  if not @verdicts.has(verdict) { @verdicts.push(verdict) }
}

// In the order that they were first finished.
pub fn Shelf.books(self, commission: Commission) -> List<Book> {
  claim every book in result { books.has(book) and book.commission == commission }
  claim every verdict: Solution {
    result.count(book => book.verdict == verdict)
      == if @verdicts.has(verdict) and commission.allows(verdict) { 1 } else { 0 }
  }

  var found = List<Book>()
  for at, verdict in @verdicts {
    if commission.allows(verdict) and not @verdicts[..at].has(verdict) {
      found.push(ending_in(commission, verdict))
    }
  }

  found
}

test "a book is counted once" {
  short = Solution { culprit: :teal, method: :diving_suit, motive: :revenge }
  long = Solution { culprit: :plover, method: :fishing_rod, motive: :fear }
  shelf = Shelf { verdicts: [long, short, long] }
  expect shelf.books(:original).map(book => book.verdict) == [long, short]
}
