// The editor's verdict on a finished book, which says where a short one went wrong.
import ../rules/commission { Commission }
import ../rules/library { Book }
import ../rules/mistake { Advice, Field, Mistake, mistake_in }
import ../rules/progress { next_commission, trophies }
import ../rules/solutions { Guest }
import ../words/phrases { chapter_name }
import ./bookcase { Trophies }
import ./share { ShareButton }

pub view Letter(book: Book, written: [Book], on.rewrite: Int, on.open: Commission) {
  if mistake_in(book) is some(mistake) {
    <Rejection book={book} mistake={mistake} on.rewrite={on.rewrite(value)}/>
  } else {
    <Acceptance book={book} written={written} on.begin={on.rewrite(1)} on.open={on.open(value)}/>
  }
}

view Notepaper(children: view()) {
  <aside class="letter" aria-label="A note from your editor">
    <h3>"From your editor"</h3>
    children()
  </aside>
}

view Rejection(book: Book, mistake: Mistake, on.rewrite: Int) {
  last_chapter = book.commission.last_chapter

  <Notepaper>
    <p>
      "Ingenious, but it’s over in {book.clues.size} chapters, and we are paying for {last_chapter}. "
      "It was your clue in {chapter_name(mistake.chapter)} that let her finish early. "
      "It left {describe(mistake.taken)}. "
      "Another would have left {describe(mistake.missed)}, and could have gone the distance. "
      {lesson(mistake.advice())}
    </p>
  </Notepaper>
  <footer class="page-foot">
    <ShareButton book={book}/>
    <button on.click={on.rewrite(1)}>"Write another"</button>
    <button class="primary" on.click={on.rewrite(mistake.chapter)}>
      "Rewrite from {chapter_name(mistake.chapter)}"
    </button>
  </footer>
}

fn describe(field: Field) -> Text {
  solutions = field.solutions.with_noun("solution", "solutions")
  "{solutions} and {field.suspects.with_noun("suspect", "suspects")}"
}

table lesson(advice: Advice) -> Str {
  :keep_more_solutions => "You gave away too much: the larger number was the safer one here."
  :keep_more_suspects  => "The largest number isn’t always the safest: it helps to keep plenty of suspects."
  :ask_the_editor      => "The numbers couldn’t have told you that, but “Ask your editor” would have."
}

view Acceptance(book: Book, written: [Book], on.begin, on.open: Commission) {
  unmasked = trophies(written)
  next = next_commission(written)
  is_original = book.commission == :original
  has_won_all = if is_original { unmasked.size == Guest.all.size } else { next is none }

  <Notepaper>
    <p>
      "All {book.commission.last_chapter} chapters, and I suspected everybody. We shall bind it in gilt. "
      {sign_off(book.commission, has_won_all)}
    </p>
    if is_original { <Trophies won={unmasked}/> }
  </Notepaper>
  <footer class="page-foot">
    <ShareButton book={book}/>
    <button class="primary" on.click={on.begin()}>"Write another"</button>
    if next is some(commission) {
      <button on.click={on.open(commission)}>"Open Commission {Int(commission)}"</button>
    }
  </footer>
}

// In the original there are six trophies to win, and otherwise the eight commissions.
table sign_off(commission: Commission, has_won_all: Bool) -> Str {
  :original | false => "Any of the six guests can be unmasked in the last chapter. Could you manage them all?"
  :original | true  => "That makes the whole set, and the Inspector has asked for a holiday."
  _         | false => "The commission is won, and I have another on my desk."
  _         | true  => "That makes all eight commissions, and I have nothing left to rule out."
}
