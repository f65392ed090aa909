import browser { window }
import icons { Icon }
import widgets/toasts
import ../address
import ../rules/library { Book }

// The link has only numbers, so it gives nothing away.
pub view ShareButton(book: Book) {
  action copy_link() {
    skip if running

    link = "{window.origin}{window.location.pathname}{address.of_lent_book(book)}"
    if await Clipboard.write(link) {
      toasts.show("Link copied. It opens your mystery at its first page.", kind: :success)
    } else {
      toasts.show("This browser wouldn’t copy the link, which is {link}", duration: 0s)
    }
  }

  <button class="ghost" on.click={copy_link()}>
    <Icon name={icons.link}/>"Lend it to a friend"
  </button>
}
