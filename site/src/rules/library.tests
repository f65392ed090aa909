import ./solutions { Guest }

// The length of the longest ending, found by trying every offer in turn.
fn longest_by_search(story: Story) -> Int {
  var longest: Int = story.clues.size
  for offer in story.offers() {
    longest = max(longest, longest_by_search(Story.replay(:original, story.clues + [offer.clue])))
  }

  expect reach(story.clues) == longest
  longest
}

test "no story outlasts the last chapter, and reach is right in every position" {
  expect longest_by_search(Story(:original)) == last_chapter
}

test "each book's clues lead to its own verdict" {
  for book in books {
    expect Story.replay(:original, book.clues).verdict() == book.verdict
  }
}

test "every guest can be unmasked in the last chapter" {
  guest = each(Guest.all)
  expect books.any(book => book.verdict.culprit == guest and book.goes_the_distance())
}

test "no taste of the water loses the game at once" {
  for offer in Story(:original).offers() { expect reach([offer.clue]) == last_chapter }
}

test "every clue is in some book" {
  clue = each(Clue.all)
  expect books.any(book => book.clues.has(clue))
}

test "a book has a turning point only if it ends early" {
  for book in books {
    expect (book.turning_point() is none) == book.goes_the_distance()
    chapter = book.turning_point() else continue
    expect reach(book.clues[..chapter - 1]) == last_chapter
    expect reach(book.clues[..chapter]) < last_chapter
  }
}

expect numbered(0) is none and numbered(145) is none
expect numbered(1)?.number == 1 and numbered(144)?.number == 144

// The chance of reaching the last chapter by always taking a largest offer, with ties left to luck.
fn greedy_chance(story: Story) -> F64 {
  offers = story.offers()
  largest = offers.map(offer => offer.count).max() else {
    return if story.clues.size == last_chapter { 1.0 } else { 0.0 }
  }

  tied = offers.filter(offer => offer.count == largest)
  tied.sum(offer => greedy_chance(Story.replay(:original, story.clues + [offer.clue])))
    / F64(tied.size)
}

test "always taking the largest number usually falls short" {
  expect greedy_chance(Story(:original)) < 0.3
}
