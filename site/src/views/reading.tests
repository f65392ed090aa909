// Reading a finished book, which was lent or taken down from the shelf.
import test_tabs { css, open_tab }
import ../helpers {
  counts, expect_standing, finish, incurious_dog, late_quotation, lend, supply, warnings,
}

with test_tabs

test "a friend can read a lent book, which doesn't go on their shelf" {
  tab = finish(incurious_dog)
  friend = open_tab(lend(tab), browser: "friend")
  expect_standing(friend, 144)
  friend.click("Send for the Inspector")
  for _ in 0..7 { friend.click("Turn the page") }
  friend.click("Gather the guests")
  expect friend.texts(css(".accusation h3")) == tab.texts(css(".accusation h3"))

  friend.click("Now you supply the clues")
  expect friend.texts(css(".kicker")) == ["Prologue"] and friend.is_disabled("Chapter Two")
  friend.click("Your shelf")
  expect friend.count(css(".spine")) == 0
}

test "reading an old book leaves the one in progress as it was" {
  tab = finish(late_quotation)
  tab.click("Write another")
  supply(tab, ["icy_water"])
  tab.click("Your shelf")
  tab.click(css(".spine"))
  expect tab.texts(css("cite")) == ["The Case of the Late Quotation"]
  expect tab.count(css("dialog")) == 0
  tab.click("Chapter Two")
  expect_standing(tab, 12)
  expect not tab.is_visible("Rewrite from here")

  tab.click("Go to your own book")
  expect tab.texts(css(".note strong")) == ["The water was ice-cold."]
  expect tab.is_visible("Rewrite from here")
}

test "a commission's lent book changes nothing, and leads to the reader's own for that commission" {
  tab = open_tab("/?commission=2&book=75")
  expect tab.count(css("cite")) == 1 and warnings(tab) == [] and counts(tab)[0] == "75"
  expect tab.texts(css(".commission")) == ["Commission 2: No Hard Feelings"]
  tab.click("Summation")
  expect tab.stored_keys(:local) == []

  tab.click(each("Go to your own book", "Now you supply the clues"))
  expect tab.address() == "/?commission=2" and counts(tab) == ["75"]
}
