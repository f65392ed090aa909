import test_tabs { css, open_blank_tab }
import ../helpers {
  counts, finish, incurious_dog, key_of, late_quotation, shelf_text, supply, write,
}

with test_tabs

test "an unfinished book isn't shelved" {
  tab = write(["salt_water"])
  tab.click("Your shelf")
  expect tab.count(css(".spine")) == 0 and tab.has_text(css(".total"), "Nothing yet.")
  expect tab.texts(css("figcaption")) == ["Unmasked in the last chapter: 0 of 6"]
}

test "each finished book is shelved once, and only a long one wins a trophy" {
  tab = finish(late_quotation)
  for clues in [incurious_dog, late_quotation] {
    tab.click("Write another")
    supply(tab, clues)
    tab.click("Gather the guests")
  }

  tab.reload()
  tab.click("Your shelf")
  expect tab.has_text(css(".total"), "You have written 2 of the 144 possible books.")
  expect tab.texts(css(".spine .title")) == ["Late Quotation", "Incurious Dog"]
  expect tab.texts(css(".spine.gilt small")) == ["8 ch."]
  expect tab.texts(css("figcaption")) == ["Unmasked in the last chapter: 1 of 6"]
  expect tab.attribute(css(".won"), "aria-label") == "Lola Plover, unmasked"
}

test "the same ending under three commissions is three books, each in its own group" {
  expect counts(finish(late_quotation)) == ["144", "48", "12", "1"]
  expect counts(finish(late_quotation, at: "/?commission=3")) == ["90", "30", "6", "1"]
  tab = finish(late_quotation, at: "/?commission=6")
  expect counts(tab) == ["100", "40", "12", "1"]

  tab.reload()
  tab.click("Your shelf")
  expect tab.texts(css("dialog h3"))
    == ["The Original Case", "Commission 3: Nothing to Fear", "Commission 6: The One That Got Away"]
  expect tab.texts(css(".total")) == [144, 90, 100].map(total => {
    "You have written 1 of the {total} possible books. Take one down to read it again."
  })

  expect [0, 3, 6].filter_map(it => tab.attribute(css("[data-commission='{it}'] .spine"), "href"))
    == ["?book=96", "?commission=3&book=60", "?commission=6&book=80"]
  expect tab.count(css(".gilt")) == 0

  tab.click(css("[data-commission='3'] .spine"))
  expect counts(tab) == ["90", "30", "6", "1"] and tab.count(css("cite")) == 1
}

test "a shelf of all 904 books has each in its own group" {
  tab = open_blank_tab()
  for commission in Commission.all {
    tab.store(:local, key_of(Int(commission), "shelf"), shelf_text(commission.solutions()))
  }

  tab.visit("/")
  tab.click("Your shelf")
  groups = Commission.all.map(it => "[data-commission='{Int(it)}']")
  expect groups.map(it => tab.count(css("{it} .spine")))
    == [144, 100, 75, 90, 100, 120, 100, 100, 75]
  expect groups.map(it => tab.count(css("{it} .gilt"))) == [8, 20, 10, 8, 6, 4, 2, 2, 2]
}
