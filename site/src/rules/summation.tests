import ./library { books }

test "an open case has no summation" { expect sum_up(Story.replay([:salt_water])) is none }

test "in every book, she needs each clue that she cites, and hears the thief last" {
  for book in books {
    summation = sum_up(Story.replay(book.clues)) else panic("the book is finished")
    expect left_by(summation.cited) == [book.verdict]
    expect summation.cited.size + summation.red_herrings.size == book.clues.size
    for at, clue in summation.cited {
      expect left_by(summation.cited.filter(other => other != clue)).size > 1
      if clue.inquiry.witness == book.verdict.culprit { expect at == summation.cited.size - 1 }
    }
  }
}
