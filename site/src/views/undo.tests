import test_tabs { BrowserTab, css, open_blank_tab, open_tab, wait }
import ../helpers {
  counts, draft_text, expect_standing, finish, incurious_dog, is_standing, late_quotation, offer,
  open_saved, supply, switch_to, write,
}

with test_tabs

const seven_counts: List<Text> = ["144", "48", "24", "12", "6", "4", "3", "2"]

// Writes seven chapters, and throws away all but the first.
fn rewritten() -> BrowserTab {
  tab = write(incurious_dog[..7])
  tab.click("Chapter Two")
  expect not tab.is_visible("Undo")
  tab.click("Rewrite from here")
  expect counts(tab) == ["144", "48"] and tab.is_visible("Undo")
  tab
}

test "Undo waits while pages are turned, brings back the book and its page, and is saved" {
  tab = rewritten()
  expect tab.texts(css(".undo span")) == ["You rubbed out 6 chapters."]
  tab.click("Prologue")
  wait(24h)
  tab.click("Undo")
  for _ in 0..2 {
    expect tab.texts(css(".kicker")) == ["Chapter Two"] and counts(tab) == seven_counts
    expect not tab.is_visible("Undo")
    tab.reload()
  }
}

test "the offer ends with the next clue, or a reload" {
  tab = rewritten()
  if each(true, false) {
    tab.click(offer("creaking_hinge"))
    expect_standing(tab, 20)
  } else {
    tab.reload()
    expect_standing(tab, 48)
  }

  expect not tab.is_visible("Undo")
}

test "after two rewrites, Undo takes back only the second" {
  tab = write(incurious_dog[..7])
  for chapter in ["Chapter Five", "Chapter Two"] {
    tab.click(chapter)
    tab.click("Rewrite from here")
  }

  tab.click("Undo")
  expect counts(tab) == seven_counts[..5] and not tab.is_visible("Undo")
}

test "Undo leaves alone a book that another tab has changed, unheard, and shows it" {
  (newer, shown) = each(
    (draft_text(["icy_water"], 1), 48),
    (draft_text(["muddy_water", "creaking_hinge"], 2), 20),
    (draft_text(["muddy_water", "silent_night"], 2), 24),
    (draft_text([], 1), 144),
  )
  tab = write(incurious_dog[..3])
  tab.click("Chapter Two")

  // If the rewrite couldn't be saved, this tab's book is in its memory alone.
  tab.set_storage_full(each(false, true))
  tab.click("Rewrite from here")
  tab.set_storage_full(false)

  tab.store(:local, "draft", newer, is_heard: false)
  tab.click("Undo")
  expect tab.stored(:local, "draft") == newer and not tab.is_visible("Undo")
  expect_standing(tab, shown)
  expect is_standing(tab, "coot ice_key love") == (shown is 48 | 144)
}

test "another tab's turning of pages keeps the offer, and its clue ends it for good" {
  tab = rewritten()
  other = open_tab("/")
  expect not other.is_visible("Undo")
  other.click("Prologue")
  other.click("Chapter Two")
  expect tab.is_visible("Undo")

  if each(true, false) { tab.hide() }
  other.click(offer("creaking_hinge"))
  other.click("Rewrite from here")
  tab.show()
  expect counts(tab) == ["144", "48"] and not tab.is_visible("Undo")

  other.click("Undo")
  expect counts(tab) == ["144", "48", "20"]
}

test "Undo opens the page that this reader was on, wherever another tab had turned to" {
  tab = write(late_quotation[..2])
  tab.store(:local, "draft", draft_text(["salt_water", "wet_brogues"], 0), is_heard: false)
  tab.click("Rewrite from here")
  tab.click("Undo")
  expect tab.stored(:local, "draft") == draft_text(["salt_water", "wet_brogues"], 2)
}

test "a rewrite that found another book, and did nothing, offers no Undo" {
  tab = write(late_quotation[..2])
  tab.store(:local, "draft", draft_text(["salt_water"], 2), is_heard: false)
  tab.click("Rewrite from here")
  expect counts(tab) == ["144", "48"] and not tab.is_visible("Undo")
}

test "the buttons under the editor's letter offer no Undo" {
  tab = finish(late_quotation)
  tab.click(each("Write another", "Rewrite from Chapter Two"))
  expect tab.count(css(".offer")) == 3 and not tab.is_visible("Undo")
}

test "a lent book has no Undo, and the reader's own still has it afterwards" {
  tab = write(late_quotation)
  tab.click("Rewrite from here")
  tab.click("Your shelf")
  tab.click(css(".spine"))
  expect not tab.is_visible("Undo")
  tab.click("Go to your own book")
  tab.click("Undo")
  expect counts(tab) == ["144", "48", "12", "1"]
}

test "each commission has its own Undo, which another's clue doesn't end" {
  tab = write(["salt_water"])
  tab.click("Rewrite from here")
  switch_to(tab, 3)
  tab.click("Send for the Inspector")
  expect not tab.is_visible("Undo")
  supply(tab, ["icy_water"])
  tab.click("Rewrite from here")

  for (number, fact) in [(0, "The water tasted of salt."), (3, "The water was ice-cold.")] {
    switch_to(tab, number)
    tab.click("Undo")
    expect tab.texts(css(".note strong")) == [fact]
  }
}

test "a salvaged book can be rewritten and brought back, even while the storage is full" {
  tab = open_saved(draft: `{"clues":["muddy_water","silent_night","goose"],"page":1}`)
  tab.set_storage_full(each(false, true))
  tab.click("Rewrite from here")
  expect counts(tab) == ["144"]
  tab.click("Undo")
  expect counts(tab) == ["144", "48", "24"]
}

// The first press puts an offer under the pointer, and taking that would end the Undo.
test "a stray double click can be undone too" {
  tab = open_saved(draft: draft_text(["muddy_water", "silent_night", "wet_galoshes"], 2))
  tab.resize(1280, 800)
  tab.double_click("Rewrite from here")
  tab.click("Undo")
  expect counts(tab) == seven_counts[..4]
}

test "Undo is one key back from where the focus goes" {
  tab = rewritten()
  tab.press("shift+tab")
  expect tab.is_focused("Undo")
  tab.press("enter")
  expect counts(tab) == seven_counts and tab.is_focused(css("#page-title"))
}

test "on a small phone, Undo is on the screen after the press, and large enough to tap" {
  tab = open_blank_tab()
  tab.add_touch_screen()
  tab.resize(340, 600)
  tab.store(:local, "draft", draft_text(["salt_water", "wet_brogues"], 1))
  tab.visit("/")
  tab.tap("Rewrite from here")
  wait(1s)
  box = tab.bounding_box("Undo")
  expect box.y >= 0.0 and box.y + box.height <= 600.0 and box.height >= 40.0
  expect not tab.overflows_horizontally(css("html"))
  tab.tap("Undo")
  expect counts(tab) == ["144", "48", "12"]
}
