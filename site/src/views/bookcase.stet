// The reader's finished books, and the guests whom they've unmasked in the last chapter.
import ../address
import ../art/emblems { SuitIcon }
import ../art/people { Cameo }
import ../rules/commission { Commission }
import ../rules/library { Book, books }
import ../rules/progress { trophies }
import ../rules/solutions { Guest }
import ../words/cast
import ../words/closing
import ../words/commissions
import ./parts { Folder }

pub view Bookcase(written: [Book], on.close) {
  <Folder title="Your Collected Works" on.close={on.close()}>
    for commission in Commission.all {
      group = written.filter(book => book.commission == commission)

      // The original is always here, for its trophies.
      if group.is_empty() and commission != :original { continue }
      <section data-commission={Int(commission)}>
        <h3>{commissions.full_name(commission)}</h3>
        <p class="total">
          if written.is_empty() {
            "Nothing yet. Each mystery that you finish will be kept here, and one that reaches its last chapter is bound in gilt."
          } else {
            "You have written {group.size} of the {books.count(book => book.commission == commission)} possible books."
            if not group.is_empty() { " Take one down to read it again." }
          }
        </p>
        if written.is_empty() or not group.is_empty() {
          <ul class="books">
            for book in group key book.number { <li><Spine book={book} on.open={on.close()}/></li> }
          </ul>
        }
        if commission == :original { <Trophies won={trophies(written)}/> }
      </section>
    }
  </Folder>
}

// A longer book is taller and thicker.
view Spine(book: Book, on.open) {
  title = closing.title(book.clues)

  <a
    class="spine cloth-{book.verdict.culprit.name}"
    class.gilt={book.goes_the_distance()}
    style.--chapters={book.clues.size}
    href={address.of_lent_book(book)}
    aria-label="{title}, in {book.clues.size} chapters: {cast.theory(book.verdict)}"
    on.click={on.open()}
  >
    <SuitIcon motive={book.verdict.motive}/>
    <span class="title">{closing.subject(book.clues)}</span>
    <small>"{book.clues.size} ch."</small>
  </a>
}

pub view Trophies(won: [Guest]) {
  <figure class="trophies">
    <figcaption>"Unmasked in the last chapter: {won.size} of {Guest.all.size}"</figcaption>
    <div>
      for guest in Guest.all {
        <svg
          viewBox="-53 -53 106 106"
          class.won={won.has(guest)}
          role="img"
          aria-label={cast.name(guest) + if won.has(guest) { ", unmasked" } else { ", not yet" }}
        >
          <Cameo guest={guest}/>
        </svg>
      }
    </div>
  </figure>
}
