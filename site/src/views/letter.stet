// The editor's verdict on a finished book, which says where a short one went wrong.
import ../rules/library { Book, last_chapter }
import ../words/phrases { chapter_name }

pub view Letter(book: Book, on.rewrite: Int, on.restart) {
  turning_point = book.turning_point()

  <aside class="letter" aria-label="A note from your editor">
    <h3>"From your editor"</h3>
    if turning_point is some(chapter) {
      <p>
        "Ingenious, but it’s over in {book.clues.size} chapters, and we are paying for {last_chapter}. "
        "It was your clue in {chapter_name(chapter)} that let her finish early. The largest number "
        "isn’t always the safest: it helps to keep plenty of suspects."
      </p>
    } else {
      <p>
        "All {last_chapter} chapters, and I suspected everybody. We shall bind it in gilt. "
        "Any of the six guests can be unmasked in the last chapter. Could you manage them all?"
      </p>
    }
  </aside>
  <footer class="page-foot">
    <button class.primary={turning_point is none} on.click={on.restart()}>"Write another"</button>
    if turning_point is some(chapter) {
      <button class="primary" on.click={on.rewrite(chapter)}>
        "Rewrite from {chapter_name(chapter)}"
      </button>
    }
  </footer>
}
