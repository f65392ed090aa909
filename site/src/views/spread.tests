import test_tabs { BrowserTab, css, open_tab }
import ../helpers { offer, write }

with test_tabs

test "the board doesn't preview an offer that the pointer left while another tab had removed it" {
  tab = write([])
  other = open_tab("/")
  tab.hover(offer("icy_water"))
  expect tab.count(css(".mark.threatened")) == 96

  other.click(offer("salt_water"))
  tab.hover(css("h1"))
  other.click("Rewrite from here")
  expect tab.count(css(".mark.threatened")) == 0
}

// What the reader can point at or focus to change the board, on the page that has it.
table Lure | draft: Str                                        | target: Str {
  card     | `{"clues":["salt_water","wet_brogues"],"page":3}` | ".offer:last-child"
  step     | `{"clues":["salt_water","wet_brogues","teal_slips"],"page":4}` | ".argument li:first-child"
}

type Hand = pointer | keyboard
type Detour = turns_back | rewrites | writes_another

test "wherever another tab goes and comes back from, the board is as a new tab would draw it" {
  (lure, hand, detour) = (each(Lure.all), each(Hand.all), each(Detour.all))
  tab = open_tab("/")
  tab.store(:local, "draft", lure.draft)
  at_rest = board(tab)
  match hand {
    :pointer => tab.hover(css(lure.target))
    :keyboard => tab.focus(css(lure.target))
  }

  expect board(tab) != at_rest

  tab.store(:local, "draft", match detour {
    :turns_back => lure.draft.cut_text(`"page"`).0 + `"page":1}`
    :rewrites => `{"clues":["salt_water"],"page":2}`
    :writes_another => `{"clues":["icy_water","empty_corridor"],"page":3}`
  })

  tab.hover(css("h1"))
  expect board(tab) == board(open_tab("/"))
  tab.store(:local, "draft", lure.draft)
  expect board(tab) == at_rest
}

// The count, and how many marks there are of each kind.
fn board(tab: BrowserTab) -> (List<Text>, List<Int>) {
  kinds = ["standing", "threatened", "struck", "gone"]
  (tab.texts(css(".count")), kinds.map(kind => tab.count(css(".mark.{kind}"))))
}
