// What becomes of the books when the browser refuses a save, or two tabs get in each other's way.
import json
import test_tabs { BrowserTab, css, open_tab, wait }
import ./helpers {
  counts, draft_text, empty_bottle, incurious_dog, incurious_dog_verdict, is_standing,
  late_quotation, offer, says_unsaved, shelf_text, supply, switch_to, titles, write,
}

with test_tabs

fn choose_without_room(tab: BrowserTab, clue: Str) {
  tab.set_storage_full(true)
  tab.click(offer(clue))
  tab.set_storage_full(false)
}

fn trophies(tab: BrowserTab) -> List<Text> {
  tab.click("Your shelf")
  won = List.filled_by(tab.count(css("dialog .won")), at => {
    tab.name_of(css("dialog .trophies svg:nth-child({at + 1} of .won)"))
  })

  tab.click("Close")
  won
}

test "after a refused save and another tab's book, the shelf has the books of both" {
  tab = write(incurious_dog[..7])
  tab.click("Turn the page")
  choose_without_room(tab, "silent_dog")

  other = open_tab("/")
  other.click("Chapter One")
  other.click("Rewrite from here")
  supply(other, late_quotation)
  other.close()

  tab.click("Gather the guests")
  tab.click("Write another")
  supply(tab, empty_bottle)
  tab.reload()
  expect titles(tab) == ["Late Quotation", "Incurious Dog", "Empty Bottle"]
  expect trophies(tab) == ["Lola Plover, unmasked"]
}

test "a clue that couldn't be saved is kept if another tab only turned a page" {
  tab = write([])
  choose_without_room(tab, "muddy_water")
  other = open_tab("/")
  other.click("Prologue")
  other.close()

  tab.click("Turn the page")
  supply(tab, ["silent_night"])
  tab.reload()
  expect counts(tab) == ["144", "48", "24"]
}

test "a clue that couldn't be saved gives way to one that another tab chose" {
  tab = write([])
  choose_without_room(tab, "muddy_water")
  other = open_tab("/")
  supply(other, ["salt_water"])
  other.close()

  tab.click("Turn the page")
  for _ in 0..2 {
    expect counts(tab) == ["144", "48"] and is_standing(tab, "coot aquarium love")
    tab.reload()
  }
}

test "turning a page of a lent book saves what couldn't be saved" {
  tab = write(late_quotation[..2])
  tab.click("Turn the page")
  choose_without_room(tab, "teal_slips")
  tab.click("Your shelf")
  tab.click(css(".spine"))
  tab.click("Chapter One")
  tab.visit("/")
  expect counts(tab) == ["144", "48", "12", "1"] and titles(tab) == ["Late Quotation"]
}

test "a book that another tab couldn't shelve is shelved at a press, even one that rubs it out" {
  tab = open_tab("/")
  tab.store(:local, "draft", draft_text(late_quotation, 4))
  expect tab.stored_keys(:local) == ["draft"]
  tab.click(each("Prologue", "Write another"))
  tab.reload()
  expect titles(tab) == ["Late Quotation"]
}

test "unsaved clues outlast damage to the saved book, and a storage that's emptied to make room" {
  tab = write(incurious_dog[..2])
  tab.click("Turn the page")
  choose_without_room(tab, "wet_galoshes")
  tab.store(
    :local,
    "draft",
    each(none, some("nonsense"), some(`{"clues":["muddy_water","goose"]}`)),
  )
  if each(false, true) { open_tab("/").click("Chapter One") }
  tab.click("Turn the page")
  tab.reload()
  expect counts(tab) == ["144", "48", "24", "12"]
}

// A browser has no lock on its storage. So a tab may read the shelf, stall for any length of time,
// and then save what it read along with a book of its own.
test "whichever earlier shelf a stalled tab saves, no finished book is lost" {
  set_time_limit(2m)
  (address, key) = each(("/", "shelf"), ("/?commission=5", "commission-5/shelf"))
  (stalled_after, is_heard) = (each(0..3), each(true, false))
  tab = write([], at: address)
  var stalled = Shelf {}
  for at in 0..3 {
    if at == stalled_after {
      stalled = json.decode<Shelf>(tab.stored(:local, key) else `{}`)
    }

    tab.click(css(".offer:nth-child({at + 1})"))
    while tab.is_disabled("Summation") {
      tab.click("Turn the page")
      tab.click(css(".offer:last-child"))
    }

    tab.click("Gather the guests")
    tab.click("Write another")
  }

  finished = titles(tab)
  expect finished.size == 3
  stalled.add(incurious_dog_verdict)
  tab.store(:local, key, shelf_text(stalled.verdicts), is_heard: is_heard)
  expect finished.all(title => titles(tab).has(title))
  tab.close()

  kept = titles(open_tab("/"))
  expect kept.size == 4 and finished.all(title => kept.has(title))
}

test "the warning can't be dismissed" {
  tab = write([])
  choose_without_room(tab, "muddy_water")
  expect says_unsaved(tab) and tab.count(css("[role=alert] button")) == 0
}

test "whichever commission is unsaved, the warning shows in another until all is saved" {
  number = each(0..9)
  tab = open_tab("/")
  switch_to(tab, number)
  tab.click("Send for the Inspector")
  tab.set_storage_full(true)
  tab.click(css(".offer:first-child"))
  tab.set_storage_full(false)
  switch_to(tab, (number + 1) % 9)
  wait(24h)
  expect says_unsaved(tab)
  tab.click("Send for the Inspector")
  expect not says_unsaved(tab)
}

test "the warning goes when another tab shelves the book that this one couldn't" {
  tab = write(late_quotation[..2])
  tab.click("Turn the page")
  choose_without_room(tab, "teal_slips")
  expect says_unsaved(tab)
  supply(open_tab("/"), ["teal_slips"])
  expect not says_unsaved(tab)
}
