// What the page does with saved text that has been damaged from outside.
import test_tabs { BrowserTab, css, open_blank_tab, open_tab }
import ./helpers {
  all_saved, choose_without_room, counts, draft_text, entry_text, expect_standing, incurious_dog,
  incurious_dog_verdict, key_of, late_quotation, late_quotation_verdict, open_saved, open_with,
  shelf_text, supply, switch_to, three_books, titles, warnings, write,
}
import ./rules/solutions { Solution }

with test_tabs

const part_of_shelf =
  "The Original Case. Part of your saved shelf couldn’t be read. The rest has been kept."

const whole_shelf = "The Original Case. Your saved shelf couldn’t be read."

const part_of_book =
  "The Original Case. Part of your book in progress couldn’t be read. It’s kept up to that point."

const whole_book = "The Original Case. Your book in progress couldn’t be read."

const damaged_shelf: Text = `{"verdicts":[`
  + `{"culprit":"plover","method":"fishing_rod","motive":"fear"},`
  + `{"culprit":"goose","method":"otter","motive":"love"},`
  + `{"culprit":"coot","method":"otter","motive":"love"}]}`

const damaged_book = `{"clues":["muddy_water","silent_night","goose","missing_tonic"],"page":4}`

test "a damaged entry on the shelf costs no other book, and later books are added" {
  tab = open_saved(shelf: damaged_shelf)
  expect titles(tab) == ["Incurious Dog", "Steamed Letter"]
  expect warnings(tab) == [part_of_shelf]
  tab.click("Your shelf")
  expect tab.has_text(css(".total"), "You have written 2 of the 144 possible books.")
  expect tab.texts(css("figcaption")) == ["Unmasked in the last chapter: 1 of 6"]
  tab.click("Close")

  tab.click("Send for the Inspector")
  supply(tab, late_quotation)
  expect warnings(tab) == [part_of_shelf]
  tab.reload()
  expect titles(tab) == ["Incurious Dog", "Steamed Letter", "Late Quotation"]
  expect tab.stored(:local, "shelf.unread") == damaged_shelf
  expect warnings(tab) == []
}

test "a book in progress is kept up to its first clue that can't be read" {
  tab = open_saved(draft: damaged_book)
  expect tab.texts(css(".kicker")) == ["Chapter Three"] and tab.count(css(".offer")) > 0
  expect_standing(tab, 24)
  expect warnings(tab) == [part_of_book]

  supply(tab, ["wet_galoshes"])
  expect warnings(tab) == [part_of_book]
  tab.reload()
  expect counts(tab) == ["144", "48", "24", "12"]
  expect tab.stored(:local, "draft.unread") == damaged_book
}

test "the shelf's warning is given even if a book is shelved as the page opens" {
  tab = open_saved(draft: draft_text(late_quotation, 3), shelf: "not a shelf")
  expect warnings(tab) == [whole_shelf]
  expect titles(tab) == ["Late Quotation"]
  expect tab.stored(:local, "shelf.unread") == "not a shelf"
}

// What can become of one item in a saved list. If the text is cut off, the later ones go too.
type Harm = unknown_name | null | number | empty_record | first_byte_lost | last_byte_lost | cut_off

// The saved text of a list in which one item has come to harm.
fn harmed(start: Str, items: [Text], end: Str, at: Int, harm: Harm) -> Text {
  item = items[at]
  remains: Text = match harm {
    :unknown_name => item.replace("_", "-")
    :null => "null"
    :number => "7"
    :empty_record => `{}`
    :first_byte_lost => item[1..]
    :last_byte_lost => item[..item.size - 1]
    :cut_off => return start + (items[..at] + [Text(item[..5])]).join(",")
  }

  start + (items[..at] + [remains] + items[at + 1..]).join(",") + end
}

// A tab that's frozen doesn't hear of the damage, and only meets it when it next saves.
type Arrival = before_the_visit | heard | unheard

fn damage(tab: BrowserTab, key: Str, text: Str, arrival: Arrival) {
  tab.store(:local, key, text, is_heard: arrival == :heard)
  if arrival == :before_the_visit { tab.reload() }
}

const shelved: List<Solution> = [
  incurious_dog_verdict,
  Solution { culprit: :snipe, method: :ice_key, motive: :fear },
  Solution { culprit: :coot, method: :ice_double, motive: :love },
]

test "whatever befalls an entry, and whenever, the others are kept and the reader is told" {
  set_time_limit(2m)
  (at, harm, arrival) = (each(0..shelved.size), each(Harm.all), each(Arrival.all))
  text = harmed(`{"verdicts":[`, shelved.map(entry_text), "]}", at, harm)
  others = shelved[..at] + if harm == :cut_off { shelved[..0] } else { shelved[at + 1..] }
  warning = if others.is_empty() { whole_shelf } else { part_of_shelf }

  tab = open_saved(draft: draft_text(["salt_water", "wet_brogues"], 3))
  damage(tab, "shelf", text, arrival)
  if arrival != :unheard {
    expect titles(tab).size == others.size and warnings(tab) == [warning]
  }

  supply(tab, ["teal_slips"])
  expect tab.stored(:local, "shelf") == shelf_text(others + [late_quotation_verdict])
  expect tab.stored(:local, "shelf.unread") == text
  expect warnings(tab) == [warning]
}

test "whatever befalls a clue, and whenever, the earlier ones are kept and the reader is told" {
  set_time_limit(2m)
  (at, harm, arrival) = (each(0, 1, 7), each(Harm.all), each(Arrival.all))
  clues = incurious_dog.map(clue => "\"{clue}\"")
  text = harmed(`{"clues":[`, clues, `],"page":8}`, at, harm)
  left: List<Text> = ["144", "48", "24", "12", "6", "4", "3", "2"]
  warning = if at == 0 { whole_book } else { part_of_book }

  tab = open_saved()
  damage(tab, "draft", text, arrival)
  if arrival != :unheard {
    expect counts(tab) == left[..=at] and warnings(tab) == [warning]
  }

  tab.click("Chapter One")
  expect tab.stored(:local, "draft") == draft_text(incurious_dog[..at], 1)
  expect tab.stored(:local, "draft.unread") == text
  expect warnings(tab) == [warning]
}

test "a first visit and a sound save get no warning" {
  tab = open_saved()
  expect warnings(tab) == [] and tab.stored_keys(:local) == []
  tab.click("Send for the Inspector")
  supply(tab, late_quotation)
  tab.reload()
  expect warnings(tab) == [] and tab.stored_keys(:local) == ["draft", "shelf", "shelf/96"]
}

test "every tab warns of both, even over a lent book, and they go on from the same salvage" {
  tab = open_saved(draft: damaged_book, shelf: damaged_shelf)
  other = open_tab("/?book=64")
  supply(tab, ["wet_galoshes"])
  other.click("Go to your own book")
  expect counts(other) == ["144", "48", "24", "12"]
  expect warnings(tab) == [part_of_shelf, part_of_book] and warnings(other) == warnings(tab)
}

test "a tab that was open keeps what it had read before the damage" {
  tab = open_saved(draft: draft_text(["salt_water", "wet_brogues"], 3), shelf: shelf_text(shelved))
  tab.store(:local, "draft", "nonsense")
  tab.store(:local, "shelf", "nonsense")
  expect warnings(tab) == [whole_shelf, whole_book]
  supply(tab, ["teal_slips"])
  expect tab.stored(:local, "shelf") == shelf_text(shelved + [late_quotation_verdict])
}

test "while the storage is full, the reader goes on, and damaged text waits to be put aside" {
  tab = open_saved(draft: damaged_book, shelf: damaged_shelf)
  tab.set_storage_full(true)
  tab.click("Chapter One")
  tab.click("Rewrite from here")
  supply(tab, late_quotation)
  expect titles(tab) == ["Incurious Dog", "Steamed Letter", "Late Quotation"]
  expect tab.stored(:local, "draft") == damaged_book
  expect tab.stored(:local, "shelf") == damaged_shelf

  tab.set_storage_full(false)
  tab.click("Gather the guests")
  tab.reload()
  expect counts(tab) == ["144", "48", "12", "1"]
  expect titles(tab) == ["Incurious Dog", "Steamed Letter", "Late Quotation"]
  expect tab.stored(:local, "draft.unread") == damaged_book
  expect tab.stored(:local, "shelf.unread") == damaged_shelf
}

// The change ends in the slot's default, which a slot would take for no change at all.
test "a book with no readable clue can be turned back to its prologue" {
  tab = open_saved(draft: `{"clues":["goose"],"page":1}`)
  expect tab.texts(css(".kicker")) == ["Chapter One"]
  tab.click("Prologue")
  expect tab.texts(css(".kicker")) == ["Prologue"]
}

// A slot would take this for no change too, since it's the value that the slot last read.
test "a salvaged book can be turned back to just what it was before the damage" {
  tab = write(["salt_water"])
  damaged = `{"clues":["salt_water","goose"],"page":2}`
  tab.store(:local, "draft", damaged, is_heard: each(true, false))
  tab.click("Chapter One")
  expect all_saved(tab) == [("draft", draft_text(["salt_water"], 1)), ("draft.unread", damaged)]
}

test "a saved book is trusted only as far as it could have been written" {
  tab = open_tab("/")
  tab.store(:local, "draft", `{"clues":["salt_water","icy_water"],"page":7}`)
  expect tab.texts(css(".kicker")) == ["Chapter Two"]
  expect_standing(tab, 48)
  tab.store(:local, "draft", "nonsense")
  tab.reload()
  expect_standing(tab, 144)
}

test "unsaved clues outlast damage to the saved book, and a storage that's emptied to make room" {
  tab = write(incurious_dog[..2])
  tab.click("Turn the page")
  choose_without_room(tab, "wet_galoshes")
  tab.store(
    :local,
    "draft",
    each(none, some("nonsense"), some(`{"clues":["muddy_water","goose"]}`)),
  )
  if each(false, true) { open_tab("/").click("Chapter One") }
  tab.click("Turn the page")
  tab.reload()
  expect counts(tab) == ["144", "48", "24", "12"]
}

test "damage to one commission's book costs no other, and the warning names it" {
  tab = three_books()
  saved = tab.stored(:local, "commission-1/draft") else panic("the book was saved")
  damaged = saved.replace("empty_corridor", "goose")
  tab.store(:local, "commission-1/draft", damaged)
  tab.reload()
  for (number, standing) in [(0, 24), (7, 40), (1, 40)] {
    switch_to(tab, number)
    expect_standing(tab, standing)
    expect warnings(tab) == [
      "Commission 1: A Clear Conscience. Part of your book in progress couldn’t be read. It’s kept up to that point.",
    ]
  }

  tab.click("Prologue")
  expect tab.stored(:local, "commission-1/draft.unread") == damaged
}

test "damage to one commission's shelf costs no other book, and moves none to another commission" {
  entry = entry_text(late_quotation_verdict)
  tab = open_blank_tab()
  tab.store(:local, "commission-3/shelf", `{"verdicts":[{"culprit":"goose"},` + entry + "]}")
  tab.store(:local, "commission-6/shelf", shelf_text([late_quotation_verdict]))
  tab.visit("/")
  expect warnings(tab) == [
    "Commission 3: Nothing to Fear. Part of your saved shelf couldn’t be read. The rest has been kept.",
  ]
  tab.click("Your shelf")
  expect tab.count(css(".spine")) == 2
  expect tab.count(css("[href='?commission=3&book=60'], [href='?commission=6&book=80']")) == 2
}

test "a receipt mends a shelf that can't be read, with no press" {
  tab = open_with([("shelf", "nonsense"), ("shelf/96", "finished")])
  expect warnings(tab) == [whole_shelf]
  expect tab.stored(:local, "shelf.unread") == "nonsense"
  expect tab.stored(:local, "shelf") == shelf_text([late_quotation_verdict])
  expect titles(tab) == ["Late Quotation"]
  tab.reload()
  expect titles(tab) == ["Late Quotation"] and warnings(tab) == []
}

test "a second damaged text is put aside next to the first" {
  tab = open_with([("commission-8/draft", "first")], at: "/?commission=8")
  expect warnings(tab) == ["Commission 8: No Love Lost. Your book in progress couldn’t be read."]
  tab.click("Send for the Inspector")
  tab.store(:local, "commission-8/draft", "second")
  tab.reload()
  tab.click("Send for the Inspector")
  expect tab.stored(:local, "commission-8/draft.unread") == "first"
  expect tab.stored(:local, "commission-8/draft.unread.2") == "second"
  tab.reload()
  expect warnings(tab) == []
}

test "with all eighteen keys damaged, the warnings are in order, and the address's notice is last" {
  names: List<Text> = [
    "The Original Case",
    "Commission 1: A Clear Conscience",
    "Commission 2: No Hard Feelings",
    "Commission 3: Nothing to Fear",
    "Commission 4: A Tight Fit",
    "Commission 5: The Silent Bugle",
    "Commission 6: The One That Got Away",
    "Commission 7: Without a Bang",
    "Commission 8: No Love Lost",
  ]
  var saved = List<(Text, Text)>(), expected = List<Text>()
  for number, name in names {
    saved.push((key_of(number, "shelf"), "nonsense"))
    saved.push((key_of(number, "draft"), "nonsense"))
    expected.push("{name}. Your saved shelf couldn’t be read.")
    expected.push("{name}. Your book in progress couldn’t be read.")
  }

  tab = open_with(saved, at: "/?commission=4&book=999")
  expect warnings(tab) == expected + ["There’s no book with that number, so here is your own."]
  expect counts(tab) == ["100"] and all_saved(tab) == saved.sorted()
}
