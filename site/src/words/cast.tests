// The accusation is made of these sentences. One that was filed under the wrong guest, method or
// motive would contradict the clues, so each has to have the words that tie it to its own.

table surname(guest: Guest) -> Str {
  :heron   => "Heron"
  :coot    => "Coot"
  :teal    => "Teal"
  :bittern => "Bittern"
  :plover  => "Plover"
  :snipe   => "Snipe"
}

// For love, money, revenge and fear.
table weaknesses(guest: Guest) -> [Str; 4] {
  :heron   => ["has adored", "lost a fortune", "named a dredger", "sold the Swan’s"]
  :coot    => ["a widow", "whole pension", "rammed", "shot off the Swan’s"]
  :teal    => ["worships", "church roof", "sermons", "bit a piece out"]
  :bittern => ["secretly engaged", "needs a new laboratory", "‘nurse’", "acid on the Swan’s"]
  :plover  => ["favourite tenor", "diamonds are hired", "slept through", "cracked the Swan"]
  :snipe   => ["a girl at a dance", "bookmaker", "out of his will", "engraved under the Swan’s"]
}

// The way in, and where the water came from.
table traces(method: Method) -> [Str; 2] {
  :ice_double  => ["swapped for a copy", "in ice"]
  :ice_key     => ["door was opened", "in ice"]
  :aquarium    => ["sunk in the tank", "sea water"]
  :diving_suit => ["hatch", "from the bay"]
  :fishing_rod => ["skylight", "gutter"]
  :otter       => ["otter was sent up the drain", "pond"]
}

table lure(motive: Motive) -> Str {
  :love    => "present"
  :money   => "dealer would pay four hundred"
  :revenge => "Admiral loves the Swan"
  :fear    => "valuer"
}

test "a piece of gossip is about its own guest and motive, and names no other guest" {
  (guest, motive) = (each(Guest.all), each(Motive.all))
  words = gossip(guest, motive)
  expect name(guest).ends_with(surname(guest)) and words.contains(name(guest))
  expect Guest.all.filter(other => words.contains(surname(other))) == [guest]
  expect words.contains(weaknesses(guest)[Int(motive)])
}

test "a method's account has its own way in and its own water, and blames nobody" {
  method = each(Method.all)
  words = how_it_works(method)
  expect the_method(method) == "the {method.name.replace("_", " ")}"
  expect traces(method).all(sign => words.contains(sign))
  expect not Guest.all.any(guest => words.contains(surname(guest)))
}

test "a temptation belongs to its own motive, and blames nobody" {
  motive = each(Motive.all)
  words = temptation(motive)
  expect motive_label(motive).lower_ascii() == motive.name
  expect words.contains(lure(motive))
  expect not Guest.all.any(guest => words.contains(surname(guest)))
}
