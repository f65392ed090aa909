// The clues speak of these traits, so a reader can only follow the argument if all are shown right.
import test_tabs { css, open_tab }

with test_tabs

test "the facts give the traits that the clues depend on" {
  tab = open_tab("/")
  tab.click("The facts")
  expect tab.texts(css("[data-entry=bittern] .badge")) == ["lady", "wears glasses", "smokes"]
  expect tab.texts(css("[data-entry=snipe] .badge")) == ["gentleman", "family", "smokes"]
  tab.click("The methods")
  expect tab.texts(css("[data-entry=fishing_rod] .badge"))
    == ["out of doors", "after the locking", "creaks a hinge", "needs sardines"]
  expect tab.texts(css("[data-entry=ice_double] .badge"))
    == ["indoors", "before the locking", "sets foot in the room"]
  tab.press("escape")
  expect tab.count(css("dialog")) == 0 and tab.is_focused("The facts")
}

table guest_badges(guest: Guest) -> Str {
  :heron   => "lady, family"
  :coot    => "gentleman, wears glasses"
  :teal    => "gentleman, wears glasses"
  :bittern => "lady, wears glasses, smokes"
  :plover  => "lady"
  :snipe   => "gentleman, family, smokes"
}

table method_badges(method: Method) -> Str {
  :ice_double  => "indoors, before the locking, sets foot in the room"
  :ice_key     => "indoors, after the locking, sets foot in the room, creaks a hinge"
  :aquarium    => "indoors, before the locking, sets foot in the room, needs sardines"
  :diving_suit => "out of doors, after the locking, sets foot in the room, creaks a hinge"
  :fishing_rod => "out of doors, after the locking, creaks a hinge, needs sardines"
  :otter       => "out of doors, after the locking, needs sardines"
}

test "the facts give each guest, method and motive its own traits and sentences" {
  tab = open_tab("/")
  tab.click("The facts")
  for guest in Guest.all {
    entry = "[data-entry={guest.name}]"
    expect tab.texts(css("{entry} h3")) == [cast.name(guest)]
    expect tab.texts(css("{entry} .badge")).join(", ") == guest_badges(guest)
    expect tab.texts(css("{entry} li"))
      == Motive.all.map(motive => "{cast.motive_label(motive)}: {cast.gossip(guest, motive)}")
  }

  tab.click("The methods")
  for method in Method.all {
    entry = "[data-entry={method.name}]"
    expect tab.texts(css("{entry} h3")) == [cast.method_label(method)]
    expect tab.texts(css("{entry} .badge")).join(", ") == method_badges(method)
    expect tab.has_text(css(entry), cast.how_it_works(method))
  }

  tab.click("The motives")
  expect tab.texts(css("[data-entry]"))
    == Motive.all.map(motive => "{cast.motive_label(motive)} {cast.temptation(motive)}")
}
