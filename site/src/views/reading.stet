// A finished book, which was lent or taken down from the shelf. It can only be read.
import ../address
import ../desk
import ../rules/library { Book }
import ../rules/story { Story }
import ../words/closing
import ./focus { show_page }
import ./spread { Spread }

pub view Reading(book: Book) {
  var page_number = 0

  fn turn_to(page: Int) {
    @page_number = page
    desk.count_press()
    show_page()
  }

  <p class="notice">
    "You’re reading " <cite>{closing.title(book.clues)}</cite> ". "
    <a href={address.of_own_book(book.commission)}>"Go to your own book"</a>
  </p>
  <Spread
    story={Story.replay(book.commission, book.clues)}
    page_number={@page_number}
    is_own={false}
    on.turn={turn_to(value)}
  >
    view afterword() {
      <footer class="page-foot">
        <a class="button primary" href={address.of_own_book(book.commission)}>
          "Now you supply the clues"
        </a>
      </footer>
    }
  </Spread>
}
