import test_tabs { css }
import ../helpers { counts, expect_standing, is_standing, offer, write }

with test_tabs

test "each offer says what it would leave" {
  tab = write(["salt_water"])
  tab.click("Turn the page")
  expect tab.texts(css("#page-title")) == ["In Which the Boots Are Called"]

  // Dry boots leave the aquarium for six guests, and a wet pair leaves the diving suit for three.
  expect tab.texts(css(".offer .left")) == ["24 left", "12 left", "12 left"]
  expect tab.texts(css(".offer small")) == ["6 suspects", "3 suspects", "3 suspects"]
  expect tab.count(css("[data-clue=wet_galoshes] .dot")) == 12

  tab.click(offer("wet_galoshes"))
  expect_standing(tab, 12)
  expect is_standing(tab, "plover diving_suit fear")
  expect tab.texts(css(".note em"))
    == ["That clears Colonel Coot, Canon Teal and Freddie Snipe, and rules out the aquarium."]
  expect counts(tab) == ["144", "48", "12"]
}

test "a result that no solution allows isn't offered" {
  // The butler's figure wore no glasses, so the Canon is innocent and has nothing to let slip.
  tab = write(["salt_water", "dry_boots", "bare_face", "no_romance", "silent_night"])
  tab.click("Turn the page")
  expect tab.count(offer("no_grudges")) == 1 and tab.count(offer("dark_prayer")) == 1
  expect tab.count(offer("teal_slips")) == 0
}

test "an offer's miniature has its dots where the board has its marks" {
  tab = write(["salt_water", "wet_brogues"])
  tab.click("Turn the page")

  // The Canon's slip leaves one solution: the third guest, the fourth method, and the lower left.
  dot = css("[data-clue=teal_slips] .dot.suit-revenge")
  expect tab.attribute(dot, "x") == "31" and tab.attribute(dot, "y") == "25"
}
