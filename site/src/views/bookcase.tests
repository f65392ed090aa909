import test_tabs { css, open_tab }
import ../helpers { expect_standing, finish, long_book, short_book, supply, write }

with test_tabs

test "an unfinished book isn't shelved" {
  tab = write(["salt_water"])
  tab.click("Your shelf")
  expect tab.count(css(".spine")) == 0 and tab.has_text(css(".total"), "Nothing yet.")
  expect tab.texts(css("figcaption")) == ["Unmasked in the last chapter: 0 of 6"]
}

test "each finished book is shelved once, and only a long one wins a trophy" {
  tab = finish(short_book)
  for clues in [long_book, short_book] {
    tab.click("Write another")
    supply(tab, clues)
    tab.click("Gather the guests")
  }

  tab.reload()
  tab.click("Your shelf")
  expect tab.has_text(css(".total"), "You have written 2 of the 144 possible books.")
  expect tab.texts(css(".spine .title")) == ["Late Quotation", "Incurious Dog"]
  expect tab.texts(css(".spine.gilt small")) == ["8 ch."]
  expect tab.texts(css("figcaption")) == ["Unmasked in the last chapter: 1 of 6"]
  expect tab.attribute(css(".won"), "aria-label") == "Lola Plover, unmasked"
}

test "reading an old book leaves the one in progress as it was" {
  tab = finish(short_book)
  tab.click("Write another")
  supply(tab, ["icy_water"])
  tab.click("Your shelf")
  tab.click(css(".spine"))
  expect tab.texts(css("cite")) == ["The Case of the Late Quotation"]
  expect tab.count(css("dialog")) == 0
  tab.click("Chapter Two")
  expect_standing(tab, 12)
  expect not tab.is_visible("Rewrite from here")

  tab.click("Go to your own book")
  expect tab.texts(css(".note strong")) == ["The water was ice-cold."]
  expect tab.is_visible("Rewrite from here")
}

test "a friend can read a lent book, which doesn't go on their shelf" {
  tab = finish(long_book)
  tab.click("Lend it to a friend")
  (_, some(query)) = (tab.copied() else "").cut('?') else panic("no link was copied")

  friend = open_tab("/?{query}", browser: "friend")
  expect_standing(friend, 144)
  friend.click("Send for the Inspector")
  for _ in 0..7 { friend.click("Turn the page") }
  friend.click("Gather the guests")
  expect friend.texts(css(".accusation h3")) == tab.texts(css(".accusation h3"))

  friend.click("Now you supply the clues")
  expect friend.texts(css(".kicker")) == ["Prologue"] and friend.is_disabled("Chapter Two")
  friend.click("Your shelf")
  expect friend.count(css(".spine")) == 0
}

test "a link to no book says so" {
  tab = open_tab("/?book={each("0", "145", "swan", "")}")
  expect tab.is_visible("There’s no book with that number, so here is your own.")
  expect_standing(tab, 144)
}

test "a book that's finished while the storage is full is shelved once there's room" {
  tab = write(short_book[..2])
  tab.click("Turn the page")
  tab.set_storage_full(true)
  supply(tab, short_book[2..])
  tab.set_storage_full(false)
  tab.click("Gather the guests")

  tab.reload()
  tab.click("Write another")
  tab.click("Your shelf")
  expect tab.texts(css(".spine .title")) == ["Late Quotation"]
}
