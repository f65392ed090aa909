// What the page's address asks for, and the links that lead to each book.
import ./rules/commission { Commission }
import ./rules/library { Book, numbered }

pub type Unknown = book | commission

// The page opens `borrowed` if there is one, and otherwise the reader's own book for the
// commission.
pub data Request { commission: Commission, borrowed: Book? = none, unknown: Unknown? = none }

// Reads the two parameters of an address such as ?commission=3&book=60.
pub fn request(commission_number: Str?, book_number: Str?) -> Request {
  commission = find_commission(commission_number)
    else return Request { commission: :original, unknown: :commission }
  number = book_number else return Request { commission }
  borrowed = find_book(commission, number) else return Request { commission, unknown: :book }
  Request { commission, borrowed }
}

fn find_commission(number: Str?) -> Commission? {
  text = number else return :original
  Commission.numbered(try text.to_int())
}

fn find_book(commission: Commission, number: Str) -> Book? {
  numbered(commission, try number.to_int())
}

pub fn of_own_book(commission: Commission) -> Href {
  if commission == :original { "?" } else { "?commission={Int(commission)}" }
}

pub fn of_lent_book(book: Book) -> Href {
  if book.commission == :original { return "?book={book.number}" }
  "?commission={Int(book.commission)}&book={book.number}"
}
