test "the first chapter offers three tastes" {
  expect Story(:original).offers() == [
    Offer { clue: :icy_water, count: 48 },
    Offer { clue: :salt_water, count: 48 },
    Offer { clue: :muddy_water, count: 48 },
  ]
}

test "a clue that isn't on offer is refused" {
  var story = Story(:original)
  expect not story.supply(:barking_dog)
  expect story.supply(:salt_water)
  expect not story.supply(:salt_water) and not story.supply(:icy_water)
  expect story.clues == [:salt_water]
}

test "a replay stops at the first clue that doesn't belong" {
  expect Story.replay(:original, [:salt_water, :icy_water, :lantern]).clues == [:salt_water]
}

test "an open case always offers a real choice, whose counts add up" (
  commission: Commission,
  picks: [u8; 8],
) {
  var story = Story(commission)
  for pick in picks {
    if story.is_closed() { break }
    offers = story.offers()
    expect offers.size >= 2
    expect offers.sum(offer => offer.count) == story.standing.size
    expect story.supply(offers[Int(pick) % offers.size].clue)
  }

  expect story.is_closed() and story.offers().is_empty()
}

test "a commission begins with the solutions that it doesn't rule out" {
  expect Commission.all.map(it => Story(it).standing.size)
    == [144, 100, 75, 90, 100, 120, 100, 100, 75]
}

test "the seventh commission opens with the boots" {
  expect Story(:seventh).offers() == [
    Offer { clue: :dry_boots, count: 40 },
    Offer { clue: :wet_galoshes, count: 24 },
    Offer { clue: :wet_brogues, count: 36 },
  ]
}
