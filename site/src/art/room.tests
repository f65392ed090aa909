import test_tabs { css }
import ../helpers { supply, write }

with test_tabs

test "the room shows the evidence so far, and whoever is being questioned" {
  tab = write(["salt_water", "wet_galoshes"])
  expect tab.texts(css("[data-exhibit=salt_water]")) == ["1"]
  expect tab.texts(css("[data-exhibit=wet_galoshes]")) == ["2"]
  expect tab.count(css("[data-exhibit]")) == 2 and tab.count(css("[data-witness]")) == 0

  tab.click("Rewrite from here")
  expect tab.count(css("[data-exhibit]")) == 1
  supply(tab, ["dry_boots", "bare_face"])
  expect tab.attribute(css("[data-witness]"), "data-witness") == "butler"
  tab.click("Turn the page")
  expect tab.attribute(css("[data-witness]"), "data-witness") == "heron"
}

test "the puddle takes its color from its taste, in whichever chapter that comes" {
  tab = write(["wet_galoshes", "silent_night", "no_romance", "muddy_water"], at: "/?commission=7")
  expect tab.attribute(css(".puddle path:first-child"), "fill") == "#8c9a5b"
}
