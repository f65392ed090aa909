// The board shows the offer or the step that the reader is pointing at, and only while it's there.
import test_tabs { BrowserTab, css, open_tab }
import ../helpers {
  draft_text, expect_standing, finish, incurious_dog, is_standing, late_quotation, offer, supply,
  write,
}

with test_tabs

test "pointing at an offer shows what it threatens, and changes nothing" {
  tab = write([])
  tab.hover(offer("muddy_water"))
  expect tab.count(css(".mark.threatened")) == 96 and is_standing(tab, "teal otter money")
  expect_standing(tab, 144)
  tab.hover(css("h1"))
  expect tab.count(css(".mark.threatened")) == 0
}

test "the board follows the argument" {
  tab = finish(incurious_dog)
  tab.hover(css(".argument li:nth-child(2)"))
  expect_standing(tab, 16)
  expect is_standing(tab, "coot fishing_rod love") and tab.count(css(".mark.struck")) == 32
  tab.hover(css("h1"))
  expect_standing(tab, 1)
  expect is_standing(tab, "plover fishing_rod fear") and tab.count(css(".red-string")) == 1
}

test "the board doesn't preview an offer that the pointer left while another tab had removed it" {
  tab = write([])
  other = open_tab("/")
  tab.hover(offer("icy_water"))
  expect tab.count(css(".mark.threatened")) == 96

  other.click(offer("salt_water"))
  tab.hover(css("h1"))
  other.click("Rewrite from here")
  expect tab.count(css(".mark.threatened")) == 0
}

test "the board stops following the argument when another tab turns the page" {
  tab = finish(incurious_dog)
  other = open_tab("/")
  tab.hover(css(".argument li:nth-child(2)"))
  expect_standing(tab, 16)
  other.click("Prologue")
  tab.hover(css("h1"))
  other.click("Summation")
  expect_standing(tab, 1)
}

test "the board doesn't follow the argument of a book that another tab has replaced" {
  tab = finish(incurious_dog)
  other = open_tab("/")
  tab.hover(css(".argument li:nth-child(2)"))
  expect_standing(tab, 16)

  other.click("Write another")
  tab.hover(css("h1"))
  supply(other, late_quotation)
  other.click("Gather the guests")
  expect tab.texts(css("#page-title")) == ["The Case of the Late Quotation"]
  expect_standing(tab, 1)
  expect is_standing(tab, "teal diving_suit revenge")
}

// What the reader can point at or focus to change the board, on the page that has it.
table Lure | chapters: u8 | target: Str {
  card     | 2            | ".offer:last-child"
  step     | 3            | ".argument li:first-child"
}

type Hand = pointer | keyboard
type Detour = turns_back | rewrites | writes_another

test "wherever another tab goes and comes back from, the board is as a new tab would draw it" {
  (lure, hand, detour) = (each(Lure.all), each(Hand.all), each(Detour.all))
  clues = late_quotation[..lure.chapters]
  draft = draft_text(clues, clues.size + 1)
  tab = open_tab("/")
  tab.store(:local, "draft", draft)
  at_rest = board(tab)
  match hand {
    :pointer => tab.hover(css(lure.target))
    :keyboard => tab.focus(css(lure.target))
  }

  expect board(tab) != at_rest

  tab.store(:local, "draft", match detour {
    :turns_back => draft_text(clues, 1)
    :rewrites => draft_text(["salt_water"], 2)
    :writes_another => draft_text(["icy_water", "empty_corridor"], 3)
  })

  tab.hover(css("h1"))
  expect board(tab) == board(open_tab("/"))
  tab.store(:local, "draft", draft)
  expect board(tab) == at_rest
}

// The count, and how many marks there are of each kind.
fn board(tab: BrowserTab) -> (List<Text>, List<Int>) {
  kinds = ["standing", "threatened", "struck", "gone"]
  (tab.texts(css(".count")), kinds.map(kind => tab.count(css(".mark.{kind}"))))
}
