// How a commission plays, and going from one to another.
import test_tabs { css, open_tab }
import ./helpers {
  counts, expect_standing, finish, offer, switch_to, three_books, unchristian_prayer, warnings,
  write,
}

with test_tabs

test "the seventh commission starts without the Doctor or the ice key, and opens with the boots" {
  tab = open_tab("/?commission=7")
  expect_standing(tab, 100)
  expect tab.texts(css(".heading.out")) == ["Dr. Bittern", "Ice key"]

  tab.click("Send for the Inspector")
  tab.click("Ask your editor")
  expect tab.texts(css("#page-title")) == ["In Which the Boots Are Called"]
  expect ["dry_boots", "wet_galoshes", "wet_brogues"].flat_map(
    clue => tab.texts(css("[data-clue={clue}] .leaves"))
  ) == ["40 left 5 suspects", "24 left 2 suspects", "36 left 3 suspects"]
  expect tab.texts(css(".hint")) == [
    "This will be over by Chapter Seven.",
    "This will be over by Chapter Seven.",
    "This can last until Chapter Eight.",
  ]
  tab.hover(offer("wet_brogues"))
  expect tab.count(css(".mark.standing")) == 36 and tab.count(css(".mark.threatened")) == 64
}

test "every page of a commission names it, and has its last chapter in place of the eighth" {
  tab = finish(unchristian_prayer, at: "/?commission=1")
  expect counts(tab) == ["100", "40", "20", "12", "6", "3", "2", "1"]
  expect not tab.is_visible("Chapter Eight")
  for page in ["Summation", "Prologue", "Chapter One", "Chapter Seven"] {
    tab.click(page)
    expect tab.texts(css(".commission")) == ["Commission 1: A Clear Conscience"]
    if page == "Prologue" {
      expect tab.has_text(css(".brief"), "guessing until Chapter Seven?")
    }
  }

  expect tab.texts(css(".kicker")) == ["Chapter Seven, and Last"]
  expect tab.texts(css(".closure")) == ["Somebody is guilty, and not a chapter too soon!"]
  tab.visit("/")
  expect tab.count(css(".commission")) == 0 and tab.is_visible("Chapter Eight")
}

test "the browser's tab is named for the commission that's open" {
  tab = open_tab("/?commission=7")
  expect tab.title() == "Commission 7: Without a Bang · You Supply the Clues"
  switch_to(tab, 0)
  expect tab.title() == "You Supply the Clues"
}

test "switching loses nothing, not even an Undo or what another tab wrote unheard" {
  tab = three_books()
  for (number, standing) in [(0, 24), (1, 6), (7, 40)] {
    switch_to(tab, number)
    expect_standing(tab, standing)
  }

  expect warnings(tab) == []
}

test "the editor's hints don't follow the reader to another commission" {
  _ = write([], at: "/?commission=1")
  tab = write([])
  tab.click("Ask your editor")
  expect tab.count(css(".hint")) == 3
  switch_to(tab, 1)
  expect tab.count(css(".offer")) == 3 and tab.count(css(".hint")) == 0
}
