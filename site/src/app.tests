// The page as a whole: the README's example, the keyboard, a small screen and stray presses.
import test_tabs { css, open_tab }
import ./helpers {
  counts, expect_standing, incurious_dog, offer, supply, titles, unchristian_prayer, write,
}

with test_tabs

test "the README's example runs as shown" {
  tab = open_tab("/")
  expect_standing(tab, 144)
  tab.click("Send for the Inspector")
  expect_standing(tab, 144)
  for (fact, left, next) in [
    ("The water tasted of salt.", 48, "Turn the page"),
    ("A gentleman’s brogues were wet through.", 12, "Turn the page"),
    ("Canon Teal let something slip.", 1, "Gather the guests"),
  ] {
    tab.click(css(".offer .fact", text: fact))
    expect_standing(tab, left)
    tab.click(next)
    expect_standing(tab, left)
  }

  expect tab.texts(css("#page-title")) == ["The Case of the Late Quotation"]
  expect tab.has_text(css(".accusation"), "It was Canon Teal, with the diving suit, for revenge.")
  expect tab.has_text(css(".letter"), "It was your clue in Chapter Two")
  expect titles(tab) == ["Late Quotation"]
}

test "a book can be written from the keyboard" {
  tab = write([])
  expect tab.is_focused(css("#page-title"))
  tab.press("tab")
  expect tab.is_focused(offer("icy_water")) and tab.count(css(".mark.threatened")) == 96
  tab.press("enter")
  expect tab.is_focused(css("#outcome"))
  tab.press("tab")
  tab.press("tab")
  tab.press("enter")
  expect tab.texts(css(".kicker")) == ["Chapter Two"]
  expect tab.count(css(".mark.threatened")) == 0
}

test "a double click doesn't choose a clue on the next page" {
  tab = open_tab("/")
  tab.resize(1280, 800)
  tab.double_click("Send for the Inspector")
  expect_standing(tab, 144)
  tab.double_click(offer("muddy_water"))
  expect tab.texts(css(".note strong")) == ["The water tasted of mud."]
  tab.double_click("Turn the page")
  expect counts(tab) == ["144", "48"] and tab.count(css(".offer")) == 3
}

test "every page fits a small phone" {
  set_time_limit(2m)
  (address, clues) = each(("/", incurious_dog), ("/?commission=1", unchristian_prayer))
  tab = open_tab(address)
  tab.resize(340, 700)
  root = css("html")
  expect not tab.overflows_horizontally(root)
  tab.click("Send for the Inspector")
  expect not tab.overflows_horizontally(root)
  supply(tab, clues)
  expect not tab.overflows_horizontally(root)
  tab.click("Gather the guests")
  expect not tab.overflows_horizontally(root)
  for popup in ["The facts", "Commissions", "Your shelf"] {
    tab.click(popup)
    expect not tab.overflows_horizontally(css("dialog"))
    tab.click("Close")
  }
}

test "the count matches the marks after any pressing of buttons" {
  set_time_limit(2m)
  tab = write(["icy_water"])
  for _ in 0..20 {
    tab.run_random_steps(6)
    marks = tab.count(css(".mark.standing")) + tab.count(css(".mark.threatened"))
    expect marks >= 1 and tab.texts(css(".count")) == ["{marks}"]
  }
}
