// The editor's verdict on a finished book, which says where a short one went wrong.
import ../rules/commission { Commission }
import ../rules/library { Book }
import ../rules/mistake { Advice, Field, mistake_in }
import ../rules/progress { next_commission, trophies }
import ../rules/solutions { Guest }
import ../words/phrases { chapter_name }
import ./bookcase { Trophies }
import ./share { ShareButton }

pub view Letter(book: Book, written: [Book], on.rewrite: Int, on.open: Commission) {
  last_chapter = book.commission.last_chapter
  mistake = mistake_in(book)
  unmasked = trophies(written)
  next = next_commission(written)

  <aside class="letter" aria-label="A note from your editor">
    <h3>"From your editor"</h3>
    if mistake is some(slip) {
      <p>
        "Ingenious, but it’s over in {book.clues.size} chapters, and we are paying for {last_chapter}. "
        "It was your clue in {chapter_name(slip.chapter)} that let her finish early. "
        "It left {describe(slip.taken)}. "
        "Another would have left {describe(slip.missed)}, and could have gone the distance. "
        {lesson(slip.advice())}
      </p>
    } else {
      <p>
        "All {last_chapter} chapters, and I suspected everybody. We shall bind it in gilt. "
        if book.commission != :original {
          if next is none {
            "That makes all eight commissions, and I have nothing left to rule out."
          } else {
            "The commission is won, and I have another on my desk."
          }
        } else if unmasked.size == Guest.all.size {
          "That makes the whole set, and the Inspector has asked for a holiday."
        } else {
          "Any of the six guests can be unmasked in the last chapter. Could you manage them all?"
        }
      </p>
      if book.commission == :original { <Trophies won={unmasked}/> }
    }
  </aside>
  <footer class="page-foot">
    <ShareButton book={book}/>
    <button class.primary={mistake is none} on.click={on.rewrite(1)}>"Write another"</button>
    if mistake is none and next is some(commission) {
      <button on.click={on.open(commission)}>"Open Commission {Int(commission)}"</button>
    }
    if mistake?.chapter is some(chapter) {
      <button class="primary" on.click={on.rewrite(chapter)}>
        "Rewrite from {chapter_name(chapter)}"
      </button>
    }
  </footer>
}

fn describe(field: Field) -> Text {
  solutions = field.solutions.with_noun("solution", "solutions")
  "{solutions} and {field.suspects.with_noun("suspect", "suspects")}"
}

table lesson(advice: Advice) -> Str {
  :keep_more_solutions => "You gave away too much: the larger number was the safer one here."
  :keep_more_suspects  => "The largest number isn’t always the safest: it helps to keep plenty of suspects."
  :ask_the_editor      => "The numbers couldn’t have told you that, but “Ask your editor” would have."
}
