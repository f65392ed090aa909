// The reader's finished books, and the guests whom they've unmasked in the last chapter.
import ../address
import ../art/emblems { SuitIcon }
import ../art/people { Cameo }
import ../rules/library { Book, books }
import ../rules/shelf { Shelf }
import ../rules/solutions { Guest }
import ../words/cast
import ../words/closing
import ./parts { Folder }

pub view Bookcase(shelf: Shelf, on.close) {
  written = shelf.books(:original)

  <Folder title="Your Collected Works" on.close={on.close()}>
    <p class="total">
      if written.is_empty() {
        "Nothing yet. Each mystery that you finish will be kept here, and one that reaches its last chapter is bound in gilt."
      } else {
        "You have written {written.size} of the {books.count(book => book.commission == :original)} possible books. Take one down to read it again."
      }
    </p>
    <ul class="books">
      for book in written key book.number { <li><Spine book={book} on.open={on.close()}/></li> }
    </ul>
    <Trophies won={shelf.trophies()}/>
  </Folder>
}

// A longer book is taller and thicker.
view Spine(book: Book, on.open) {
  title = closing.title(book.clues)

  <a
    class="spine cloth-{book.verdict.culprit.name}"
    class.gilt={book.goes_the_distance()}
    style.--chapters={book.clues.size}
    href={address.of_lent_book(book)}
    aria-label="{title}, in {book.clues.size} chapters: {cast.theory(book.verdict)}"
    on.click={on.open()}
  >
    <SuitIcon motive={book.verdict.motive}/>
    <span class="title">{closing.subject(book.clues)}</span>
    <small>"{book.clues.size} ch."</small>
  </a>
}

pub view Trophies(won: [Guest]) {
  <figure class="trophies">
    <figcaption>"Unmasked in the last chapter: {won.size} of {Guest.all.size}"</figcaption>
    <div>
      for guest in Guest.all {
        <svg
          viewBox="-53 -53 106 106"
          class.won={won.has(guest)}
          role="img"
          aria-label={cast.name(guest) + if won.has(guest) { ", unmasked" } else { ", not yet" }}
        >
          <Cameo guest={guest}/>
        </svg>
      }
    </div>
  </figure>
}
