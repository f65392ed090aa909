// Each commission keeps its own book, whatever happens to the others.
import test_tabs { BrowserTab, css, open_blank_tab, open_tab }
import ./helpers {
  counts, draft_text, entry_text, expect_standing, late_quotation, late_quotation_verdict, offer,
  shelf_text, supply, switch_to, warnings, write,
}

with test_tabs

// Leaves books in progress in the original, the first commission and the seventh.
fn three_books() -> BrowserTab {
  tab = write(["muddy_water", "silent_night"])
  switch_to(tab, 1)
  tab.click("Send for the Inspector")
  supply(tab, ["icy_water", "empty_corridor", "steady_pulses"])
  tab.click("Chapter Two")
  tab.click("Rewrite from here")

  switch_to(tab, 0)
  expect counts(tab) == ["144", "48", "24"] and not tab.is_visible("Undo")
  switch_to(tab, 1)
  tab.click("Undo")
  expect counts(tab) == ["100", "40", "20", "12"]

  tab.store(:local, "commission-7/draft", draft_text(["dry_boots"], 1), is_heard: false)
  tab.click("Chapter Four")
  tab.click(offer("silent_dog"))
  tab.reload()
  tab
}

test "switching loses nothing, not even an Undo or what another tab wrote unheard" {
  tab = three_books()
  for (number, standing) in [(0, 24), (1, 6), (7, 40)] {
    switch_to(tab, number)
    expect_standing(tab, standing)
  }

  expect warnings(tab) == []
}

test "damage to one commission's book costs no other, and the warning names it" {
  tab = three_books()
  saved = tab.stored(:local, "commission-1/draft") else panic("the book was saved")
  damaged = saved.replace("empty_corridor", "goose")
  tab.store(:local, "commission-1/draft", damaged)
  tab.reload()
  for (number, standing) in [(0, 24), (7, 40), (1, 40)] {
    switch_to(tab, number)
    expect_standing(tab, standing)
    expect warnings(tab) == [
      "Commission 1: A Clear Conscience. Part of your book in progress couldn’t be read. It’s kept up to that point.",
    ]
  }

  tab.click("Prologue")
  expect tab.stored(:local, "commission-1/draft.unread") == damaged
}

test "damage to one commission's shelf costs no other book, and moves none to another commission" {
  entry = entry_text(late_quotation_verdict)
  tab = open_blank_tab()
  tab.store(:local, "commission-3/shelf", `{"verdicts":[{"culprit":"goose"},` + entry + "]}")
  tab.store(:local, "commission-6/shelf", shelf_text([late_quotation_verdict]))
  tab.visit("/")
  expect warnings(tab) == [
    "Commission 3: Nothing to Fear. Part of your saved shelf couldn’t be read. The rest has been kept.",
  ]
  tab.click("Your shelf")
  expect tab.count(css(".spine")) == 2
  expect tab.count(css("[href='?commission=3&book=60'], [href='?commission=6&book=80']")) == 2
}

test "nine tabs that take turns on nine commissions leave each other's books alone" {
  set_time_limit(2m)
  tabs =
    List.filled_by(9, number => open_tab(if number == 0 { "/" } else { "/?commission={number}" }))
  for tab in tabs { tab.click("Chapter One") }
  for tab in tabs { tab.click(css(".offer:first-child")) }
  for tab in reverse tabs { tab.click("Turn the page") }
  for tab in reverse tabs { tab.click(css(".offer:last-child")) }

  reader = open_tab("/")
  for number, tab in tabs {
    switch_to(reader, number)
    expect counts(tab).size == 3 and counts(reader) == counts(tab)
  }

  expect warnings(reader) == []
  expect reader.stored_keys(:local).sorted()
    == List.filled_by(8, at => "commission-{at + 1}/draft") + ["draft"]
}

test "each commission has its own Undo, which another's clue doesn't end" {
  tab = write(["salt_water"])
  tab.click("Rewrite from here")
  switch_to(tab, 3)
  tab.click("Send for the Inspector")
  expect not tab.is_visible("Undo")
  supply(tab, ["icy_water"])
  tab.click("Rewrite from here")

  for (number, fact) in [(0, "The water tasted of salt."), (3, "The water was ice-cold.")] {
    switch_to(tab, number)
    tab.click("Undo")
    expect tab.texts(css(".note strong")) == [fact]
  }
}

test "a book that couldn't be saved outlasts a look at another commission" {
  tab = write([], at: "/?commission=3")
  tab.set_storage_full(true)
  supply(tab, late_quotation)
  switch_to(tab, 6)
  switch_to(tab, 3)
  expect counts(tab) == ["90", "30", "6", "1"]

  tab.set_storage_full(false)
  tab.click("Gather the guests")
  tab.click("Write another")
  tab.reload()
  tab.click("Your shelf")
  expect tab.attribute(css(".spine"), "href") == "?commission=3&book=60"
}

test "a finished book that a crash kept off the shelf is shelved, whichever commission is opened" {
  tab = open_blank_tab()
  tab.store(:local, "commission-6/draft", draft_text(late_quotation, 3))
  tab.visit("/")
  tab.click("Your shelf")
  expect tab.attribute(css(".spine"), "href") == "?commission=6&book=80"
}

test "a refused save is made good by the next that works, even in another commission" {
  tab = write([], at: "/?commission=3")
  tab.set_storage_full(true)
  supply(tab, late_quotation)
  switch_to(tab, 6)

  // The retry mustn't replace a book that another tab has saved meanwhile.
  is_overtaken = each(false, true)
  tab.set_storage_full(false)
  if is_overtaken {
    tab.store(:local, "commission-3/draft", draft_text(["icy_water"], 1), is_heard: false)
  }

  tab.click("Send for the Inspector")
  tab.visit("/?commission=3")
  expect counts(tab).size == if is_overtaken { 2 } else { 4 }
  tab.click("Your shelf")
  expect tab.attribute(css(".spine"), "href") == "?commission=3&book=60"
}
