test "the first chapter offers three tastes" {
  expect Story().offers() == [
    Offer { clue: :icy_water, count: 48 },
    Offer { clue: :salt_water, count: 48 },
    Offer { clue: :muddy_water, count: 48 },
  ]
}

test "a clue that isn't on offer is refused" {
  var story = Story()
  expect not story.supply(:barking_dog)
  expect story.supply(:salt_water)
  expect not story.supply(:salt_water) and not story.supply(:icy_water)
  expect story.clues == [:salt_water]
}

test "a replay stops at the first clue that doesn't belong" {
  expect Story.replay([:salt_water, :icy_water, :lantern]).clues == [:salt_water]
}

test "an open case always offers a real choice, whose counts add up" (picks: [u8; 8]) {
  var story = Story()
  for pick in picks {
    if story.is_closed() { break }
    offers = story.offers()
    expect offers.size >= 2
    expect offers.sum(offer => offer.count) == story.standing.size
    expect story.supply(offers[Int(pick) % offers.size].clue)
  }

  expect story.is_closed() and story.offers().is_empty()
}
