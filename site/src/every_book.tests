// Plays all 904 books through the page, by trying each offer in turn and then rewriting it. It's in
// a file of its own because it takes a minute or two for each commission.
//
// Each of a commission's solutions ends just one published book. So the books that begin with the
// clues so far say what has to be standing and on offer, without any help from the code that the
// page uses.
import test_tabs { BrowserTab, css }
import ./helpers { counts, lend, offer, write }
import ./lent_books { lent_books, link_to }
import ./rules/clues { Clue, Inquiry }
import ./rules/commission { Commission }
import ./rules/library { Book }
import ./script { chapter_names, clue_words, expect_marks, expect_summation, fitting, inference }
import ./words/inquiries { opening }

with test_tabs

// As the editor gave them.
fn last_chapter(commission: Commission) -> Int { [8, 7, 7, 7, 8, 8, 8, 8, 7][Int(commission)] }

test "in every book, each count is as offered, and the summation quotes only what was shown" {
  set_time_limit(10m)
  commission = each(Commission.all)
  published = beginning_with(commission, [])
  tab = write([], at: if commission == :original { "/" } else { "/?commission={Int(commission)}" })
  tab.click("The facts")
  var facts = ""
  for section in ["The guests", "The methods", "The motives"] {
    tab.click(section)
    facts.add(tab.screen())
  }

  tab.click("Close")
  expect finish_every_book(tab, commission, [], facts) == published.size

  tab.click("Your shelf")
  expect tab.has_text(
    css("[data-commission='{Int(commission)}'] .total"),
    "You have written {published.size} of the {published.size} possible books.",
  )
  expect tab.count(css(".spine.gilt"))
    == published.count(book => book.clues.size == last_chapter(commission))
  expect tab.texts(css("figcaption"))
    == ["Unmasked in the last chapter: {if commission == :original { 6 } else { 0 }} of 6"]
}

// Starts at the unwritten chapter that follows these clues, and comes back to it. `shown` is what
// the reader has been told so far. Returns the number of books that it finished.
fn finish_every_book(tab: BrowserTab, commission: Commission, earlier: [Clue], shown: Str) -> Int {
  choices = Clue.all.filter(clue => not beginning_with(commission, earlier + [clue]).is_empty())
  expect_marks(tab, beginning_with(commission, earlier).map(book => book.verdict))
  expect_offers(tab, commission, earlier, choices)
  expect_notebook(tab, commission, earlier, choices[0].inquiry)

  var finished = 0
  for clue in choices {
    clues = earlier + [clue]
    tab.click(offer(clue.name))
    expect_outcome(tab, commission, clues)
    shown_by_now = shown + tab.texts(css(".note")).join(" ")
    if beginning_with(commission, clues) is [book] {
      tab.click("Gather the guests")
      expect_ending(tab, book, shown_by_now)
      finished += 1
    } else {
      tab.click("Turn the page")
      finished += finish_every_book(tab, commission, clues, shown_by_now)
    }

    tab.click(chapter_names[clues.size])
    tab.click("Rewrite from here")
  }

  finished
}

fn beginning_with(commission: Commission, clues: [Clue]) -> List<Book> {
  lent_books.filter(book => book.commission == commission and book.clues.starts_with(clues))
}

fn longest(commission: Commission, clues: [Clue]) -> Int {
  beginning_with(commission, clues).map(book => book.clues.size).max()
    else panic("a book begins that way")
}

fn count_suspects(books: [Book]) -> Int { Set.of(books.map(book => book.verdict.culprit)).size }

fn expect_offers(tab: BrowserTab, commission: Commission, earlier: [Clue], choices: [Clue]) {
  expect tab.texts(css("#page-title")) == [opening(choices[0].inquiry).title]
  expect tab.count(css(".offer")) == choices.size

  tab.click("Ask your editor")
  for clue in choices {
    left = beginning_with(commission, earlier + [clue])
    suspects = count_suspects(left).with_noun("suspect", "suspects")
    end = longest(commission, earlier + [clue])
    hint = if end == last_chapter(commission) {
      "This can last until"
    } else {
      "This will be over by"
    }

    words = "{clue_words(commission, earlier, clue)} {hint} {chapter_names[end]}."
    expect tab.texts(offer(clue.name)) == ["{words} {left.size} left {suspects}"]
    expect tab.count(css("[data-clue={clue.name}] .dot")) == left.size
  }
}

// The notebook has every inquiry's shares, and begins with hers, whose largest is the smallest.
fn expect_notebook(tab: BrowserTab, commission: Commission, earlier: [Clue], chosen: Inquiry) {
  tab.click("Why this inquiry?")
  expect tab.attribute(css("li.chosen:first-child"), "data-inquiry") == chosen.name
  for inquiry in Inquiry.all {
    sizes = shares(inquiry, commission, earlier)
    expect tab.texts(css("[data-inquiry={inquiry.name}] .share")) == sizes.map(size => "{size}")
    expect sizes[0] >= shares(chosen, commission, earlier)[0]
  }

  tab.click("Close")
}

// How the inquiry divides the solutions, from the largest share to the smallest.
fn shares(inquiry: Inquiry, commission: Commission, earlier: [Clue]) -> List<Int> {
  standing = fitting(commission, earlier)
  results = Clue.all.filter(clue => clue.inquiry == inquiry)
  sizes = results.map(clue => Int(standing.count(solution => clue.allows(solution))))
  sizes.filter(size => size > 0).sorted().reversed()
}

fn expect_outcome(tab: BrowserTab, commission: Commission, clues: [Clue]) {
  (earlier, clue) = (clues[..clues.size - 1], clues[clues.size - 1])
  left = beginning_with(commission, clues)
  expect_marks(tab, left.map(book => book.verdict))
  expect tab.count(css(".mark.struck")) == beginning_with(commission, earlier).size - left.size
  expect tab.texts(css(".note"))
    == [clue_words(commission, earlier, clue) + inference(commission, earlier, clue)]
  expect counts(tab) == List.filled_by(
    clues.size + 1,
    chapter => "{beginning_with(commission, clues[..chapter]).size}",
  )
}

fn expect_ending(tab: BrowserTab, book: Book, shown: Str) {
  expect_summation(tab, book, tab.texts(css(".letter, .page-foot")).join(" "))
  expect tab.count(css(".leaf .chapter")) == book.clues.size
  expect tab.count(css(".quoted")) > book.clues.size
  for sentence in tab.texts(css(".quoted")) { expect shown.contains(sentence) }

  kept = chapters_without_mistake(book)
  is_full = kept == last_chapter(book.commission)
  expect tab.texts(css(".page-foot .primary"))
    == [if is_full { "Write another" } else { "Rewrite from {chapter_names[kept + 1]}" }]
  expect tab.texts(css(".letter p"))
    == [if is_full { acceptance(tab, book.commission) } else { rejection(book) }]

  for at, left in tab.texts(css(".argument .left b")) {
    tab.hover(css(".argument li:nth-child({at + 1})"))
    expect tab.texts(css(".count")) == [left]
  }

  expect lend(tab) == "/" + link_to(book)
}

// The editor blames the first clue after which no book reaches the last chapter.
fn chapters_without_mistake(book: Book) -> Int {
  var kept = book.clues.size
  while longest(book.commission, book.clues[..kept]) < last_chapter(book.commission) { kept -= 1 }
  kept
}

fn acceptance(tab: BrowserTab, commission: Commission) -> Text {
  "All {last_chapter(commission)} chapters, and I suspected everybody. We shall bind it in gilt. "
    + if commission != :original {
      "The commission is won, and I have another on my desk."
    } else if tab.count(css(".letter .won")) == 6 {
      "That makes the whole set, and the Inspector has asked for a holiday."
    } else {
      "Any of the six guests can be unmasked in the last chapter. Could you manage them all?"
    }
}

const advice: List<Text> = [
  "You gave away too much: the larger number was the safer one here.",
  "The largest number isn’t always the safest: it helps to keep plenty of suspects.",
  "The numbers couldn’t have told you that, but “Ask your editor” would have.",
]

// The letter that a short book has to get.
fn rejection(book: Book) -> Text {
  earlier = book.clues[..chapters_without_mistake(book)]
  (commission, wanted) = (book.commission, last_chapter(book.commission))
  offers = Clue.all.map(clue => beginning_with(commission, earlier + [clue]))
  lasting = offers.filter(left => left.any(it => it.clues.size == wanted))
  if commission == :original { expect lasting.size == 1 }
  taken = beginning_with(commission, book.clues[..=earlier.size])
  other = lasting.sorted_by(left => (left.size, count_suspects(left)))[lasting.size - 1]
  applies = [other.size > taken.size, count_suspects(other) > count_suspects(taken), true]

  "Ingenious, but it’s over in {book.clues.size} chapters, and we are paying for {wanted}. It was your "
    + "clue in {chapter_names[earlier.size + 1]} that let her finish early. It left {field(taken)}. "
    + "Another would have left {field(other)}, and could have gone the distance. "
    + advice[applies.find(true) else panic("the last always applies")]
}

fn field(books: [Book]) -> Text {
  solutions = books.size.with_noun("solution", "solutions")
  "{solutions} and {count_suspects(books).with_noun("suspect", "suspects")}"
}

test "the letters that the page is held to give each piece of advice as often as they should" {
  (is_original, times) = each((true, [97, 27, 12]), (false, [410, 116, 180]))
  books = lent_books.filter(book => (book.commission == :original) == is_original)
  letters = books.filter(book => book.clues.size < last_chapter(book.commission)).map(rejection)
  expect advice.map(piece => letters.count(letter => letter.ends_with(piece))) == times
}
