// Plays all 144 books through the page, by trying each offer in turn and then rewriting it. It's in
// a file of its own because it takes a minute.
//
// Each solution ends just one published book. So the books that begin with the clues so far say
// what has to be standing and on offer, without any help from the code that the page uses.
import test_tabs { BrowserTab, css }
import ./helpers { offer, write }
import ./lent_books { lent_books }
import ./rules/clues { Clue, Inquiry }
import ./rules/library { Book }
import ./script { chapter_names, expect_marks, expect_summation, fitting, note }
import ./words/findings { finding }
import ./words/inquiries { opening }

with test_tabs

test "in every book, each count is as offered, and the summation quotes only what was shown" {
  set_time_limit(10m)
  tab = write([])
  tab.click("The facts")
  var facts = ""
  for section in ["The guests", "The methods", "The motives"] {
    tab.click(section)
    facts.add(tab.screen())
  }

  tab.click("Close")
  expect finish_every_book(tab, [], facts) == 144

  tab.click("Your shelf")
  expect tab.has_text(css(".total"), "You have written 144 of the 144 possible books.")
  expect tab.count(css(".spine.gilt")) == lent_books[..144].count(book => book.clues.size == 8)
  expect tab.texts(css("figcaption")) == ["Unmasked in the last chapter: 6 of 6"]
}

// Starts at the unwritten chapter that follows these clues, and comes back to it. `shown` is what
// the reader has been told so far. Returns the number of books that it finished.
fn finish_every_book(tab: BrowserTab, earlier: [Clue], shown: Str) -> Int {
  choices = Clue.all.filter(clue => not beginning_with(earlier + [clue]).is_empty())
  expect_marks(tab, beginning_with(earlier).map(book => book.verdict))
  expect_offers(tab, earlier, choices)
  expect_notebook(tab, earlier, choices[0].inquiry)

  var finished = 0
  for clue in choices {
    clues = earlier + [clue]
    tab.click(offer(clue.name))
    expect_outcome(tab, clues)
    shown_by_now = shown + tab.texts(css(".note")).join(" ")
    if beginning_with(clues) is [book] {
      tab.click("Gather the guests")
      expect_ending(tab, book, shown_by_now)
      finished += 1
    } else {
      tab.click("Turn the page")
      finished += finish_every_book(tab, clues, shown_by_now)
    }

    tab.click(chapter_names[clues.size])
    tab.click("Rewrite from here")
  }

  finished
}

fn beginning_with(clues: [Clue]) -> List<Book> {
  lent_books[..144].filter(book => book.clues.starts_with(clues))
}

fn longest(clues: [Clue]) -> Int {
  beginning_with(clues).map(book => book.clues.size).max() else panic("a book begins that way")
}

fn count_suspects(books: [Book]) -> Int { Set.of(books.map(book => book.verdict.culprit)).size }

fn expect_offers(tab: BrowserTab, earlier: [Clue], choices: [Clue]) {
  expect tab.texts(css("#page-title")) == [opening(choices[0].inquiry).title]
  expect tab.count(css(".offer")) == choices.size

  tab.click("Ask your editor")
  for clue in choices {
    left = beginning_with(earlier + [clue])
    suspects = count_suspects(left).with_noun("suspect", "suspects")
    end = longest(earlier + [clue])
    hint = if end == 8 { "This can last until" } else { "This will be over by" }
    words = "{finding(clue).fact} {finding(clue).meaning} {hint} {chapter_names[end]}."
    expect tab.texts(offer(clue.name)) == ["{words} {left.size} left {suspects}"]
    expect tab.count(css("[data-clue={clue.name}] .dot")) == left.size
  }
}

// The notebook has every inquiry's shares, and begins with hers, whose largest is the smallest.
fn expect_notebook(tab: BrowserTab, earlier: [Clue], chosen: Inquiry) {
  tab.click("Why this inquiry?")
  expect tab.attribute(css("li.chosen:first-child"), "data-inquiry") == chosen.name
  for inquiry in Inquiry.all {
    sizes = shares(inquiry, earlier)
    expect tab.texts(css("[data-inquiry={inquiry.name}] .share")) == sizes.map(size => "{size}")
    expect sizes[0] >= shares(chosen, earlier)[0]
  }

  tab.click("Close")
}

// How the inquiry divides the solutions, from the largest share to the smallest.
fn shares(inquiry: Inquiry, earlier: [Clue]) -> List<Int> {
  standing = fitting(:original, earlier)
  results = Clue.all.filter(clue => clue.inquiry == inquiry)
  sizes = results.map(clue => Int(standing.count(solution => clue.allows(solution))))
  sizes.filter(size => size > 0).sorted().reversed()
}

fn expect_outcome(tab: BrowserTab, clues: [Clue]) {
  (earlier, clue) = (clues[..clues.size - 1], clues[clues.size - 1])
  left = beginning_with(clues)
  expect_marks(tab, left.map(book => book.verdict))
  expect tab.count(css(".mark.struck")) == beginning_with(earlier).size - left.size
  expect tab.texts(css(".note")) == [note(:original, earlier, clue)]
  expect tab.texts(css("nav b"))
    == List.filled_by(clues.size + 1, chapter => "{beginning_with(clues[..chapter]).size}")
}

fn expect_ending(tab: BrowserTab, book: Book, shown: Str) {
  expect_summation(tab, book, tab.texts(css(".letter, .page-foot")).join(" "))
  expect tab.count(css(".leaf .chapter")) == book.clues.size
  expect tab.count(css(".quoted")) > book.clues.size
  for sentence in tab.texts(css(".quoted")) { expect shown.contains(sentence) }

  kept = chapters_without_mistake(book)
  expect tab.texts(css(".page-foot .primary"))
    == [if kept == 8 { "Write another" } else { "Rewrite from {chapter_names[kept + 1]}" }]
  expect tab.texts(css(".letter p")) == [if kept == 8 { acceptance(tab) } else { rejection(book) }]

  for at, left in tab.texts(css(".argument .left b")) {
    tab.hover(css(".argument li:nth-child({at + 1})"))
    expect tab.texts(css(".count")) == [left]
  }

  tab.click("Lend it to a friend")
  expect (tab.copied() else "").ends_with("/?book={book.number}")
}

// The editor blames the first clue after which no book has eight chapters.
fn chapters_without_mistake(book: Book) -> Int {
  var kept = book.clues.size
  while longest(book.clues[..kept]) < 8 { kept -= 1 }
  kept
}

fn acceptance(tab: BrowserTab) -> Text {
  "All 8 chapters, and I suspected everybody. We shall bind it in gilt. "
    + if tab.count(css(".letter .won")) == 6 {
      "That makes the whole set, and the Inspector has asked for a holiday."
    } else {
      "Any of the six guests can be unmasked in the last chapter. Could you manage them all?"
    }
}

const advice: List<Text> = [
  "You gave away too much: the larger number was the safer one here.",
  "The largest number isn’t always the safest: it helps to keep plenty of suspects.",
  "The numbers couldn’t have told you that, but “Ask your editor” would have.",
]

// The letter that a short book has to get.
fn rejection(book: Book) -> Text {
  earlier = book.clues[..chapters_without_mistake(book)]
  lasting = Clue.all.filter(clue => beginning_with(earlier + [clue]).any(it => it.clues.size == 8))
  [other_clue] = lasting else panic("just one other offer could have lasted")
  taken = beginning_with(book.clues[..=earlier.size])
  other = beginning_with(earlier + [other_clue])
  applies = [other.size > taken.size, count_suspects(other) > count_suspects(taken), true]

  "Ingenious, but it’s over in {book.clues.size} chapters, and we are paying for 8. It was your "
    + "clue in {chapter_names[earlier.size + 1]} that let her finish early. It left {field(taken)}. "
    + "Another would have left {field(other)}, and could have gone the distance. "
    + advice[applies.find(true) else panic("the last always applies")]
}

fn field(books: [Book]) -> Text {
  solutions = books.size.with_noun("solution", "solutions")
  "{solutions} and {count_suspects(books).with_noun("suspect", "suspects")}"
}

test "the letters that the page is held to give the three pieces of advice 97, 27 and 12 times" {
  letters = lent_books[..144].filter(book => book.clues.size < 8).map(rejection)
  expect advice.map(piece => letters.count(letter => letter.ends_with(piece))) == [97, 27, 12]
}
