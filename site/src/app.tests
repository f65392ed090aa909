import test_tabs { css, open_tab }
import ./helpers {
  counts, expect_standing, incurious_dog, is_standing, offer, supply, unchristian_prayer, write,
}

with test_tabs

test "the board begins with every solution standing" {
  tab = open_tab("/")
  expect_standing(tab, 144)
  expect tab.texts(css(".tally")) == ["6 suspects · 6 methods · 4 motives"]
  expect tab.is_disabled("Chapter Two") and tab.is_disabled("Summation")
}

test "a chosen clue strikes out the solutions that it doesn't allow" {
  tab = write(["salt_water"])
  expect_standing(tab, 48)
  expect tab.count(css(".mark.struck")) == 96
  expect is_standing(tab, "coot aquarium love") and not is_standing(tab, "coot otter love")
  expect tab.texts(css(".tally")) == ["6 suspects · 2 methods · 4 motives"]
  expect tab.texts(css(".heading.out")) == ["Ice double", "Ice key", "Fishing rod", "Otter"]
  expect tab.texts(css(".note em"))
    == ["That rules out the ice double, the ice key, the fishing rod and the otter."]
}

test "each offer says what it would leave" {
  tab = write(["salt_water"])
  tab.click("Turn the page")
  expect tab.texts(css("#page-title")) == ["In Which the Boots Are Called"]

  // Dry boots leave the aquarium for six guests, and a wet pair leaves the diving suit for three.
  expect tab.texts(css(".offer .left")) == ["24 left", "12 left", "12 left"]
  expect tab.texts(css(".offer small")) == ["6 suspects", "3 suspects", "3 suspects"]
  expect tab.count(css("[data-clue=wet_galoshes] .dot")) == 12

  tab.click(offer("wet_galoshes"))
  expect_standing(tab, 12)
  expect is_standing(tab, "plover diving_suit fear")
  expect tab.texts(css(".note em"))
    == ["That clears Colonel Coot, Canon Teal and Freddie Snipe, and rules out the aquarium."]
  expect counts(tab) == ["144", "48", "12"]
}

test "a result that no solution allows isn't offered" {
  // The butler's figure wore no glasses, so the Canon is innocent and has nothing to let slip.
  tab = write(["salt_water", "dry_boots", "bare_face", "no_romance", "silent_night"])
  tab.click("Turn the page")
  expect tab.count(offer("no_grudges")) == 1 and tab.count(offer("dark_prayer")) == 1
  expect tab.count(offer("teal_slips")) == 0
}

test "pointing at an offer shows what it threatens, and changes nothing" {
  tab = write([])
  tab.hover(offer("muddy_water"))
  expect tab.count(css(".mark.threatened")) == 96 and is_standing(tab, "teal otter money")
  expect_standing(tab, 144)
  tab.hover(css("h1"))
  expect tab.count(css(".mark.threatened")) == 0
}

test "a book can be written from the keyboard" {
  tab = write([])
  expect tab.is_focused(css("#page-title"))
  tab.press("tab")
  expect tab.is_focused(offer("icy_water")) and tab.count(css(".mark.threatened")) == 96
  tab.press("enter")
  expect tab.is_focused(css("#outcome"))
  tab.press("tab")
  tab.press("tab")
  tab.press("enter")
  expect tab.texts(css(".kicker")) == ["Chapter Two"]
  expect tab.count(css(".mark.threatened")) == 0
}

test "looking back shows the board as it was, and loses nothing" {
  tab = write(["salt_water", "wet_galoshes"])
  tab.click("Chapter One")
  expect_standing(tab, 48)
  tab.click("Prologue")
  expect_standing(tab, 144)
  tab.click("Chapter Three")
  expect_standing(tab, 12)
}

test "rewriting a chapter takes back its clue and the later ones" {
  tab = write(["salt_water", "wet_galoshes"])
  tab.click("Chapter One")
  tab.click("Rewrite from here")
  expect_standing(tab, 144)
  supply(tab, ["icy_water"])
  expect counts(tab) == ["144", "48"]
  expect is_standing(tab, "coot ice_key love")
}

test "the room shows the evidence so far, and whoever is being questioned" {
  tab = write(["salt_water", "wet_galoshes"])
  expect tab.texts(css("[data-exhibit=salt_water]")) == ["1"]
  expect tab.texts(css("[data-exhibit=wet_galoshes]")) == ["2"]
  expect tab.count(css("[data-exhibit]")) == 2 and tab.count(css("[data-witness]")) == 0

  tab.click("Rewrite from here")
  expect tab.count(css("[data-exhibit]")) == 1
  supply(tab, ["dry_boots", "bare_face"])
  expect tab.attribute(css("[data-witness]"), "data-witness") == "butler"
  tab.click("Turn the page")
  expect tab.attribute(css("[data-witness]"), "data-witness") == "heron"
}

test "the board explains a solution, and says which clue ruled it out" {
  tab = write(["salt_water", "wet_galoshes"])
  tab.hover(css("[data-solution='plover diving_suit fear']"))
  expect tab.texts(css(".caption")) == [
    "Lola Plover, with the diving suit, for fear. "
      + "Lola Plover cracked the Swan from neck to tail with a top C.",
  ]
  tab.hover(css("[data-solution='coot diving_suit love']"))
  expect tab.has_text(css(".caption"), "Ruled out: A lady’s galoshes were wet through.")
  tab.hover(css("[data-solution='coot otter love']"))
  expect tab.has_text(css(".caption"), "Ruled out: The water tasted of salt.")
}

test "the facts give the traits that the clues depend on" {
  tab = open_tab("/")
  tab.click("The facts")
  expect tab.texts(css("[data-entry=bittern] .badge")) == ["lady", "wears glasses", "smokes"]
  expect tab.texts(css("[data-entry=snipe] .badge")) == ["gentleman", "family", "smokes"]
  tab.click("The methods")
  expect tab.texts(css("[data-entry=fishing_rod] .badge"))
    == ["out of doors", "after the locking", "creaks a hinge", "needs sardines"]
  expect tab.texts(css("[data-entry=ice_double] .badge"))
    == ["indoors", "before the locking", "sets foot in the room"]
  tab.press("escape")
  expect tab.count(css("dialog")) == 0 and tab.is_focused("The facts")
}

test "a double click doesn't choose a clue on the next page" {
  tab = open_tab("/")
  tab.resize(1280, 800)
  tab.double_click("Send for the Inspector")
  expect_standing(tab, 144)
  tab.double_click(offer("muddy_water"))
  expect tab.texts(css(".note strong")) == ["The water tasted of mud."]
  tab.double_click("Turn the page")
  expect counts(tab) == ["144", "48"] and tab.count(css(".offer")) == 3
}

test "every page fits a small phone" {
  set_time_limit(2m)
  (address, clues) = each(("/", incurious_dog), ("/?commission=1", unchristian_prayer))
  tab = open_tab(address)
  tab.resize(340, 700)
  root = css("html")
  expect not tab.overflows_horizontally(root)
  tab.click("Send for the Inspector")
  expect not tab.overflows_horizontally(root)
  supply(tab, clues)
  expect not tab.overflows_horizontally(root)
  tab.click("Gather the guests")
  expect not tab.overflows_horizontally(root)
  for popup in ["The facts", "Commissions", "Your shelf"] {
    tab.click(popup)
    expect not tab.overflows_horizontally(css("dialog"))
    tab.click("Close")
  }
}

test "the count matches the marks after any pressing of buttons" {
  set_time_limit(2m)
  tab = write(["icy_water"])
  for _ in 0..20 {
    tab.run_random_steps(6)
    marks = tab.count(css(".mark.standing")) + tab.count(css(".mark.threatened"))
    expect marks >= 1 and tab.texts(css(".count")) == ["{marks}"]
  }
}

test "a mark is drawn in its guest's row and its method's column, in its motive's suit" {
  tab = open_tab("/")
  expect tab.attribute(css(".heading", text: "Canon Teal"), "transform") == "translate(52 271)"
  expect tab.attribute(css(".heading", text: "Fishing rod"), "transform") == "translate(473 26)"

  // Money is the upper right of its square.
  mark = "[data-solution='teal fishing_rod money']"
  expect tab.attribute(css(mark), "transform") == "translate(489 256)"
  expect tab.count(css("{mark} .suit-money")) == 1
}

test "the red string rings the last solution, and the picture follows the clues" {
  tab = write(["icy_water", "empty_corridor", "no_grudges", "missing_tonic", "ash"])
  expect tab.count(css(".turned")) == 0 and tab.count(css(".red-string")) == 0
  tab.click("Turn the page")
  supply(tab, ["turned_portrait", "barking_dog"])
  expect tab.count(css(".turned")) == 1 and tab.count(css(".admiral")) == 0

  ring = css(".red-string circle:not(.pin)")
  (x, y) = (tab.attribute(ring, "cx") else "", tab.attribute(ring, "cy") else "")
  expect tab.attribute(css("[data-solution='snipe ice_key fear']"), "transform")
    == "translate({x} {y})"
  expect tab.texts(css(".legend .out")) == ["Love", "Money", "Revenge"]
}

test "an offer's miniature has its dots where the board has its marks" {
  tab = write(["salt_water", "wet_brogues"])
  tab.click("Turn the page")

  // The Canon's slip leaves one solution: the third guest, the fourth method, and the lower left.
  dot = css("[data-clue=teal_slips] .dot.suit-revenge")
  expect tab.attribute(dot, "x") == "31" and tab.attribute(dot, "y") == "25"
}

test "the puddle takes its color from its taste, in whichever chapter that comes" {
  tab = write(["wet_galoshes", "silent_night", "no_romance", "muddy_water"], at: "/?commission=7")
  expect tab.attribute(css(".puddle path:first-child"), "fill") == "#8c9a5b"
}
