// What's saved, and under which keys, when nothing goes wrong. The rest is in damage.tests,
// two_tabs.tests and refused_saves.tests.
import test_tabs { css }
import ./helpers { counts, expect_standing, open_saved, warnings, write }

with test_tabs

test "the book is still open at the same page after a reload" {
  tab = write(["salt_water", "wet_galoshes"])
  tab.reload()
  expect tab.texts(css(".note strong")) == ["A lady’s galoshes were wet through."]
  expect_standing(tab, 12)
}

test "what was saved before there were commissions opens in the original, and nowhere else" {
  tab = open_saved(
    draft: `{"clues":["muddy_water","silent_night"],"page":2}`,
    shelf: `{"verdicts":[{"culprit":"plover","method":"fishing_rod","motive":"fear"}]}`,
  )
  expect counts(tab) == ["144", "48", "24"] and warnings(tab) == []
  tab.visit("/?commission=5")
  expect counts(tab) == ["120"] and warnings(tab) == []
  tab.click("Your shelf")
  expect tab.texts(css("dialog h3")) == ["The Original Case"] and tab.count(css(".spine.gilt")) == 1
  expect tab.texts(css("figcaption")) == ["Unmasked in the last chapter: 1 of 6"]
}
