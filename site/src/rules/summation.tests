import ./library { books }

test "an open case has no summation" {
  expect sum_up(Story.replay(:original, [:salt_water])) is none
}

test "in every book, she needs each clue that she cites, and hears the thief last" {
  for book in books {
    summation = sum_up(Story.replay(book.commission, book.clues)) else panic("the book is finished")
    expect left_by(book.commission, summation.cited) == [book.verdict]
    expect summation.cited.size + summation.red_herrings.size == book.clues.size
    for at, clue in summation.cited {
      expect left_by(book.commission, summation.cited.filter(other => other != clue)).size > 1
      if clue.inquiry.witness == book.verdict.culprit { expect at == summation.cited.size - 1 }
    }
  }
}

test "she takes the commission as given, in her argument and in finding red herrings" {
  story = Story.replay(:first, [
    :icy_water, :empty_corridor, :steady_pulses, :silent_dog, :empty_grounds, :no_romance,
    :dark_prayer,
  ])
  expect sum_up(story) == Summation {
    verdict: Solution { culprit: :plover, method: :ice_key, motive: :revenge },
    cited: [:empty_corridor, :silent_dog, :steady_pulses, :empty_grounds, :dark_prayer],
    red_herrings: [:icy_water, :no_romance],
  }
}
