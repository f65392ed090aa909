// Addresses that lead nowhere. lent_books.tests follows the links that do lead to a book.
import test_tabs { open_tab }
import ./helpers { counts, expect_standing, warnings, write }

with test_tabs

test "a link to no book says so" {
  tab = open_tab("/?book={each("0", "145", "swan", "")}")
  expect tab.is_visible("There’s no book with that number, so here is your own.")
  expect_standing(tab, 144)
}

test "an unknown book gives the notice, and the reader's own book for that commission" {
  tab = write(["salt_water"], at: "/?commission=3")
  tab.visit("/?commission=3&book={each("91", "0", "swan", "")}")
  expect warnings(tab) == ["There’s no book with that number, so here is your own."]
  expect counts(tab) == ["90", "30"]

  tab.visit("/?commission=2&book=76")
  expect warnings(tab) == ["There’s no book with that number, so here is your own."]
  expect counts(tab) == ["75"]
}

test "an unknown commission gives a notice and the reader's original book, whatever the number" {
  tab = write(["salt_water"])
  tab.visit("/?commission=" + each("9", "0", "-1", "", "x&book=96", "0&book=96", "9&book=999"))
  expect warnings(tab)
    == ["There’s no commission with that number, so here is your own book for the original case."]
  expect counts(tab) == ["144", "48"] and tab.is_visible("Rewrite from here")
}
