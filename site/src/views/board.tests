import test_tabs { css, open_tab }
import ../helpers { expect_standing, is_standing, supply, write }

with test_tabs

test "the board begins with every solution standing" {
  tab = open_tab("/")
  expect_standing(tab, 144)
  expect tab.texts(css(".tally")) == ["6 suspects · 6 methods · 4 motives"]
  expect tab.is_disabled("Chapter Two") and tab.is_disabled("Summation")
}

test "a chosen clue strikes out the solutions that it doesn't allow" {
  tab = write(["salt_water"])
  expect_standing(tab, 48)
  expect tab.count(css(".mark.struck")) == 96
  expect is_standing(tab, "coot aquarium love") and not is_standing(tab, "coot otter love")
  expect tab.texts(css(".tally")) == ["6 suspects · 2 methods · 4 motives"]
  expect tab.texts(css(".heading.out")) == ["Ice double", "Ice key", "Fishing rod", "Otter"]
  expect tab.texts(css(".note em"))
    == ["That rules out the ice double, the ice key, the fishing rod and the otter."]
}

test "the board explains a solution, and says which clue ruled it out" {
  tab = write(["salt_water", "wet_galoshes"])
  tab.hover(css("[data-solution='plover diving_suit fear']"))
  expect tab.texts(css(".caption")) == [
    "Lola Plover, with the diving suit, for fear. "
      + "Lola Plover cracked the Swan from neck to tail with a top C.",
  ]
  tab.hover(css("[data-solution='coot diving_suit love']"))
  expect tab.has_text(css(".caption"), "Ruled out: A lady’s galoshes were wet through.")
  tab.hover(css("[data-solution='coot otter love']"))
  expect tab.has_text(css(".caption"), "Ruled out: The water tasted of salt.")
}

test "a mark is drawn in its guest's row and its method's column, in its motive's suit" {
  tab = open_tab("/")
  expect tab.attribute(css(".heading", text: "Canon Teal"), "transform") == "translate(52 271)"
  expect tab.attribute(css(".heading", text: "Fishing rod"), "transform") == "translate(473 26)"

  // Money is the upper right of its square.
  mark = "[data-solution='teal fishing_rod money']"
  expect tab.attribute(css(mark), "transform") == "translate(489 256)"
  expect tab.count(css("{mark} .suit-money")) == 1
}

test "the red string rings the last solution, and the picture follows the clues" {
  tab = write(["icy_water", "empty_corridor", "no_grudges", "missing_tonic", "ash"])
  expect tab.count(css(".turned")) == 0 and tab.count(css(".red-string")) == 0
  tab.click("Turn the page")
  supply(tab, ["turned_portrait", "barking_dog"])
  expect tab.count(css(".turned")) == 1 and tab.count(css(".admiral")) == 0

  ring = css(".red-string circle:not(.pin)")
  (x, y) = (tab.attribute(ring, "cx") else "", tab.attribute(ring, "cy") else "")
  expect tab.attribute(css("[data-solution='snipe ice_key fear']"), "transform")
    == "translate({x} {y})"
  expect tab.texts(css(".legend .out")) == ["Love", "Money", "Revenge"]
}
