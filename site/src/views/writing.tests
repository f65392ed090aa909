// Going back over the reader's own book.
import test_tabs
import ../helpers { counts, expect_standing, is_standing, supply, write }

with test_tabs

test "looking back shows the board as it was, and loses nothing" {
  tab = write(["salt_water", "wet_galoshes"])
  tab.click("Chapter One")
  expect_standing(tab, 48)
  tab.click("Prologue")
  expect_standing(tab, 144)
  tab.click("Chapter Three")
  expect_standing(tab, 12)
}

test "rewriting a chapter takes back its clue and the later ones" {
  tab = write(["salt_water", "wet_galoshes"])
  tab.click("Chapter One")
  tab.click("Rewrite from here")
  expect_standing(tab, 144)
  supply(tab, ["icy_water"])
  expect counts(tab) == ["144", "48"]
  expect is_standing(tab, "coot ice_key love")
}
