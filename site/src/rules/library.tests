import ./solutions { Guest }

fn books_of(commission: Commission) -> List<Book> {
  books.filter(book => book.commission == commission)
}

// The length of the longest ending, found by trying every offer in turn.
fn longest_by_search(story: Story) -> Int {
  var longest: Int = story.clues.size
  for offer in story.offers() {
    longest =
      max(longest, longest_by_search(Story.replay(story.commission, story.clues + [offer.clue])))
  }

  expect reach(story.commission, story.clues) == longest
  longest
}

test "no story outlasts the last chapter, and reach is right in every position" {
  commission = each(Commission.all)
  expect longest_by_search(Story(commission)) == commission.last_chapter
}

test "each book's clues lead to its own verdict" {
  for book in books {
    expect Story.replay(book.commission, book.clues).verdict() == book.verdict
  }
}

test "every guest can be unmasked in the original's last chapter" {
  guest = each(Guest.all)
  expect books_of(:original).any(book => book.verdict.culprit == guest and book.goes_the_distance())
}

test "no taste of the water loses the game at once" {
  for offer in Story(:original).offers() { expect reach(:original, [offer.clue]) == 8 }
}

test "every clue is in some book" {
  clue = each(Clue.all)
  expect books_of(:original).any(book => book.clues.has(clue))
}

test "a book has a turning point only if it ends early" {
  for book in books {
    expect (book.turning_point() is none) == book.goes_the_distance()
    chapter = book.turning_point() else continue
    expect reach(book.commission, book.clues[..chapter - 1]) == book.commission.last_chapter
    expect reach(book.commission, book.clues[..chapter]) < book.commission.last_chapter
  }
}

expect numbered(:original, 0) is none and numbered(:original, 145) is none
expect numbered(:original, 1)?.number == 1 and numbered(:original, 144)?.number == 144

// The chance of reaching the last chapter by always taking a largest offer, with ties left to luck.
fn greedy_chance(story: Story) -> F64 {
  offers = story.offers()
  largest = offers.map(offer => offer.count).max() else {
    return if story.clues.size == 8 { 1.0 } else { 0.0 }
  }

  tied = offers.filter(offer => offer.count == largest)
  tied.sum(offer => greedy_chance(Story.replay(story.commission, story.clues + [offer.clue])))
    / F64(tied.size)
}

test "always taking the largest number usually falls short" {
  expect greedy_chance(Story(:original)) < 0.3
}

test "the eight commissions have 760 books, and each has some of full length" {
  expect books.count(book => book.commission != :original) == 760
  expect Commission.all.map(it => books_of(it).count(book => book.goes_the_distance()))
    == [8, 20, 10, 8, 6, 4, 2, 2, 2]
}
