// The editor's verdict on a finished book, which says where a short one went wrong.
import ../rules/library { Book, last_chapter }
import ../rules/shelf { Shelf }
import ../rules/solutions { Guest }
import ../words/phrases { chapter_name }
import ./bookcase { Trophies }
import ./share { ShareButton }

pub view Letter(book: Book, shelf: Shelf, on.rewrite: Int) {
  turning_point = book.turning_point()
  trophies = shelf.trophies()

  <aside class="letter" aria-label="A note from your editor">
    <h3>"From your editor"</h3>
    if turning_point is some(chapter) {
      <p>
        "Ingenious, but it’s over in {book.clues.size} chapters, and we are paying for {last_chapter}. "
        "It was your clue in {chapter_name(chapter)} that let her finish early. The largest number "
        "isn’t always the safest: it helps to keep plenty of suspects."
      </p>
    } else {
      <p>
        "All {last_chapter} chapters, and I suspected everybody. We shall bind it in gilt. "
        if trophies.size == Guest.all.size {
          "That makes the whole set, and the Inspector has asked for a holiday."
        } else {
          "Any of the six guests can be unmasked in the last chapter. Could you manage them all?"
        }
      </p>
      <Trophies won={trophies}/>
    }
  </aside>
  <footer class="page-foot">
    <ShareButton book={book}/>
    <button class.primary={turning_point is none} on.click={on.rewrite(1)}>"Write another"</button>
    if turning_point is some(chapter) {
      <button class="primary" on.click={on.rewrite(chapter)}>
        "Rewrite from {chapter_name(chapter)}"
      </button>
    }
  </footer>
}
