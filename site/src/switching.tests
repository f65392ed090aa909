// Each commission keeps its own book, whatever happens to the others.
import test_tabs { css }
import ./helpers { expect_standing, supply, switch_to, three_books, warnings, write }

with test_tabs

test "switching loses nothing, not even an Undo or what another tab wrote unheard" {
  tab = three_books()
  for (number, standing) in [(0, 24), (1, 6), (7, 40)] {
    switch_to(tab, number)
    expect_standing(tab, standing)
  }

  expect warnings(tab) == []
}

test "each commission has its own Undo, which another's clue doesn't end" {
  tab = write(["salt_water"])
  tab.click("Rewrite from here")
  switch_to(tab, 3)
  tab.click("Send for the Inspector")
  expect not tab.is_visible("Undo")
  supply(tab, ["icy_water"])
  tab.click("Rewrite from here")

  for (number, fact) in [(0, "The water tasted of salt."), (3, "The water was ice-cold.")] {
    switch_to(tab, number)
    tab.click("Undo")
    expect tab.texts(css(".note strong")) == [fact]
  }
}
