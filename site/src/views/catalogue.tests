import test_tabs { css, open_tab }
import ../helpers {
  counts, finish, incurious_dog, late_quotation, progress, switch_to, unchristian_prayer, write,
}

with test_tabs

test "the list has the original and all eight, with what each rules out and its last chapter" {
  tab = open_tab("/")
  tab.click("Commissions")
  expect tab.texts(css(".cover h3")) == Commission.all.map(it => Text(title(it)))
  expect Set.of(tab.texts(css(".cover h3"))).size == 9
  expect tab.texts(css(".without")) == [
    "Rules out nothing",
    "Rules out Canon Teal and the otter",
    "Rules out Lady Heron, the ice double and revenge",
    "Rules out Freddie Snipe and fear",
    "Rules out Lola Plover and the ice key",
    "Rules out Colonel Coot",
    "Rules out Lady Heron and the fishing rod",
    "Rules out Dr. Bittern and the ice key",
    "Rules out Canon Teal, the fishing rod and love",
  ]
  expect tab.texts(css(".length"))
    == [
      (144, "Eight"), (100, "Seven"), (75, "Seven"), (90, "Seven"), (100, "Eight"), (120, "Eight"),
      (100, "Eight"), (100, "Eight"), (75, "Seven"),
    ].map(((count, last)) => "{count} solutions · to Chapter {last}")
}

test "none is locked, and each opens its own book" {
  tab = open_tab("/?book=96")
  for number, count in [144, 100, 75, 90, 100, 120, 100, 100, 75] {
    switch_to(tab, number)
    expect counts(tab) == ["{count}"] and tab.count(css("dialog")) == 0
    tab.click("Commissions")
    expect tab.texts(css(".cover[aria-current] h3")) == [title(Commission.all[number])]
    tab.click("Close")
  }
}

test "a clue or a short book begins a commission, and only a full-length book wins it" {
  tab = write([], at: "/?commission=8")
  expect progress(tab) == "-, -, -, -, -, -, -, -, -"

  finish(late_quotation, at: "/?commission=3").click("Write another")
  finish(unchristian_prayer, at: "/?commission=1").click("Write another")
  _ = write(["dry_boots"], at: "/?commission=7")
  expect progress(tab) == "-, Won, -, Begun, -, -, -, Begun, -"

  _ = finish(incurious_dog)
  tab.reload()
  expect progress(tab) == "Won, Won, -, Begun, -, -, -, Begun, -"
}
