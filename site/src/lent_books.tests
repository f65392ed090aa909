// A link holds only a book's number, and a shelf only its verdict, so both depend on the books
// staying as they were published. lent_books.txt is the original's record of that, and
// lent_commissions.txt has the rest. If these tests fail, links that were already lent would open
// other books, so mend the code and leave the record alone.
import test_tabs { css, open_tab }
import ./rules/clues { Clue }
import ./rules/commission { Commission }
import ./rules/library { Book, books, ending_in, numbered }
import ./rules/solutions { Guest, Method, Motive, Solution }
import ./script { expect_summation }

const original_record: [u8] = embed "lent_books.txt"
const commissions_record: [u8] = embed "lent_commissions.txt"

pub const lent_books: List<Book> = parse_record(original_record) + parse_record(commissions_record)

fn parse_record(record: [u8]) -> List<Book> {
  record.utf8_lossy()
    .lines()
    .map(line => parse_book(line) else panic("a line of the record can't be read"))
}

// Reads a line such as "7: icy_water love_letter => teal ice_key love". In the third
// commission, it would begin with "3/7".
fn parse_book(line: Str) -> Book? {
  (label, some(rest)) = line.cut_text(": ") else return none
  (commission, number) = match label.cut('/') {
    (first, some(second)) => (try first.to_int(), try second.to_int())
    (only, none) => (0, try only.to_int())
  }

  (clues, some(verdict)) = rest.cut_text(" => ") else return none
  [culprit, method, motive] = verdict.words().list() else return none
  var book = Book {
    commission: try Commission.all.get(commission),
    number,
    verdict: Solution {
      culprit: try Guest.from_name(culprit),
      method: try Method.from_name(method),
      motive: try Motive.from_name(motive),
    },
    clues: [],
  }

  for name in clues.words() { book.clues.push(try Clue.from_name(name)) }
  book
}

pub fn link_to(book: Book) -> Text {
  if book.commission == :original { return "?book={book.number}" }
  "?commission={Int(book.commission)}&book={book.number}"
}

test "each number and each verdict still leads to the book that was published" {
  expect lent_books.size == 144 + 760 and books.size == 144 + 760
  for lent in lent_books {
    expect numbered(lent.commission, lent.number) == lent
    expect ending_in(lent.commission, lent.verdict) == lent
  }
}

test "a shelf that was saved earlier still links to the same books" with test_tabs {
  tab = open_tab("/")
  tab.store(
    :local,
    "shelf",
    `{"verdicts":[{"culprit":"heron","method":"aquarium","motive":"love"}]}`,
  )
  tab.click("Your shelf")
  expect tab.attribute(css(".spine"), "href") == "?book=64"
  tab.click(css(".spine"))
  expect tab.texts(css("cite")) == ["The Case of the Missing Sardines"]
}

test "every link opens its own book, whose summation is as the script has it" with test_tabs {
  set_time_limit(20m)
  tab = open_tab("/")

  // A visit is slow, so this tries all of the original's links and a few of each commission's.
  for book in lent_books.filter(it => it.commission == :original or it.number % 25 == 0) {
    tab.visit("/" + link_to(book))
    tab.click("Summation")
    expect_summation(tab, book, "Now you supply the clues")
  }
}
