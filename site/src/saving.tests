// What's saved, and under which keys, when nothing goes wrong. The rest is in damage.tests,
// two_tabs.tests and refused_saves.tests.
import test_tabs { css }
import ./helpers {
  all_saved, counts, expect_standing, incurious_dog, incurious_dog_verdict, late_quotation,
  late_quotation_verdict, open_saved, open_with, progress, says_unsaved, shelf_text, supply, titles,
  unmasked, warnings, write,
}
import ./rules/solutions { Solution }

with test_tabs

test "the book is still open at the same page after a reload" {
  tab = write(["salt_water", "wet_galoshes"])
  tab.reload()
  expect tab.texts(css(".note strong")) == ["A lady’s galoshes were wet through."]
  expect_standing(tab, 12)
}

test "what was saved before there were commissions opens in the original, and nowhere else" {
  tab = open_saved(
    draft: `{"clues":["muddy_water","silent_night"],"page":2}`,
    shelf: `{"verdicts":[{"culprit":"plover","method":"fishing_rod","motive":"fear"}]}`,
  )
  expect counts(tab) == ["144", "48", "24"] and warnings(tab) == []
  tab.visit("/?commission=5")
  expect counts(tab) == ["120"] and warnings(tab) == []
  tab.click("Your shelf")
  expect tab.texts(css("dialog h3")) == ["The Original Case"] and tab.count(css(".spine.gilt")) == 1
  expect tab.texts(css("figcaption")) == ["Unmasked in the last chapter: 1 of 6"]
}

test "receipts alone fill the shelf, and the visit saves the lists" {
  tab = open_with([("shelf/96", "finished"), ("commission-1/shelf/18", "finished")])
  expect all_saved(tab) == [
    (
      "commission-1/shelf",
      shelf_text([Solution { culprit: :plover, method: :ice_key, motive: :revenge }]),
    ),
    ("commission-1/shelf/18", "finished"),
    ("shelf", shelf_text([late_quotation_verdict])),
    ("shelf/96", "finished"),
  ]
  expect titles(tab) == ["Late Quotation", "Unchristian Prayer"] and unmasked(tab) == []
  expect progress(tab) == "Begun, Won, -, -, -, -, -, -, -"
  expect warnings(tab) == [] and not says_unsaved(tab)

  tab.click("Your shelf")
  expect [0, 1].filter_map(it => tab.attribute(css("[data-commission='{it}'] .spine"), "href"))
    == ["?book=96", "?commission=1&book=18"]
}

test "a receipt for no book is passed over, and left where it is" {
  keys: List<Text> = [
    "commission-2/shelf/76", "commission-9/shelf/1", "shelf/0", "shelf/145", "shelf/swan",
  ]
  receipts: List<(Text, Text)> = keys.map(key => (key, Text("finished")))
  tab = open_with(receipts)
  expect titles(tab) == [] and warnings(tab) == [] and not says_unsaved(tab)
  expect all_saved(tab) == receipts
}

test "a book that was listed before there were receipts gets none, even if it's finished again" {
  listed = shelf_text([incurious_dog_verdict])
  tab = open_saved(shelf: listed)
  expect titles(tab) == ["Incurious Dog"] and unmasked(tab) == ["Lola Plover, unmasked"]
  expect all_saved(tab) == [("shelf", listed)]

  tab.click("Send for the Inspector")
  supply(tab, incurious_dog)
  tab.click("Gather the guests")
  tab.click("Write another")
  expect tab.stored_keys(:local) == ["draft", "shelf"]

  supply(tab, late_quotation)
  expect titles(tab) == ["Incurious Dog", "Late Quotation"]
  expect tab.stored_keys(:local) == ["draft", "shelf", "shelf/96"]
}
