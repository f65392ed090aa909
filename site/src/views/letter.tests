import test_tabs { css }
import ../helpers { expect_standing, finish, long_book, offer, short_book, write }

with test_tabs

test "the closing chapter says how early it is" {
  tab = write(short_book)
  expect tab.texts(css(".closure")) == ["Somebody is guilty, 5 chapters too soon."]
  tab.click("Chapter Two")
  expect tab.count(css(".closure")) == 0
}

test "the editor sends a short book back to where it went wrong" {
  tab = finish(short_book)
  expect tab.has_text(css(".letter"), "over in 3 chapters")

  // Salt water can last for eight chapters, but only with dry boots.
  tab.click("Rewrite from Chapter Two")
  expect_standing(tab, 48)
  expect tab.count(css(".hint")) == 0
  tab.click("Ask your editor")
  expect tab.texts(css("[data-clue=dry_boots] .hint")) == ["This can last until Chapter Eight."]
  expect tab.count(css(".hint")) == 3 and tab.count(css(".hint.hopeful")) == 1

  // She has to be asked again in each chapter.
  tab.click(offer("wet_brogues"))
  tab.click("Turn the page")
  expect tab.count(css(".hint")) == 0
  tab.click("Ask your editor")
  expect tab.texts(css("[data-clue=teal_slips] .hint")) == ["This will be over by Chapter Three."]
}

test "a book of eight chapters is accepted, and another can be begun" {
  tab = finish(long_book)
  expect tab.has_text(css(".letter"), "We shall bind it in gilt.")
  expect tab.texts(css(".page-foot .primary")) == ["Write another"]
  tab.click("Write another")
  expect tab.texts(css(".kicker")) == ["Chapter One"]
  expect_standing(tab, 144)
}
