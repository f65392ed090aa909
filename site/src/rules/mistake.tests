test "of two offers that could have lasted, the one with more solutions is what was missed" {
  // The other would have left 6 solutions and 5 suspects.
  book = books.first_where(it => it.begins(:third, [:icy_water, :empty_corridor, :teal_slips]))
    else panic("that's a book")
  expect mistake_in(book) == Mistake {
    chapter: 3,
    taken: Field { solutions: 1, suspects: 1 },
    missed: Field { solutions: 8, suspects: 4 },
  }
}

test "the commissions' short books get the three pieces of advice 410, 116 and 180 times" {
  mistakes = books.filter(book => book.commission != :original).filter_map(mistake_in)
  expect Advice.all.map(advice => mistakes.count(it => it.advice() == advice)) == [410, 116, 180]
}
