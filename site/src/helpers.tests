// The books and the steps that the page's tests share.
import test_tabs { BrowserTab, css, open_blank_tab, open_tab }
import ./rules/solutions { Solution }

// Each book is named by its title, as it is in test/support/books.mjs.

// Three chapters, in which the Canon gives himself away.
pub const late_quotation: List<Text> = ["salt_water", "wet_brogues", "teal_slips"]

// Five chapters, in which Lady Heron does.
pub const empty_bottle: List<Text> = [
  "icy_water", "bare_face", "heron_slips", "no_grudges", "missing_tonic",
]

// All eight chapters, in which Lola Plover lies and four clues are red herrings.
pub const incurious_dog: List<Text> = [
  "muddy_water", "silent_night", "wet_galoshes", "missing_tonic", "no_romance", "no_grudges",
  "blank_blotter", "silent_dog",
]

// Seven chapters, which win the first commission.
pub const unchristian_prayer: List<Text> = [
  "icy_water", "empty_corridor", "steady_pulses", "silent_dog", "empty_grounds", "no_romance",
  "dark_prayer",
]

pub const late_quotation_verdict = Solution {
  culprit: :teal,
  method: :diving_suit,
  motive: :revenge,
}

pub const incurious_dog_verdict = Solution { culprit: :plover, method: :fishing_rod, motive: :fear }

pub fn offer(clue: Str) -> Text { css("[data-clue={clue}]") }

// Opens a new book, and chooses these clues. It stays on the last one's chapter.
pub fn write(clues: [Text], at: Str = "/", browser: Str = "tab") -> BrowserTab {
  tab = open_tab(at, browser: browser)
  tab.click("Send for the Inspector")
  supply(tab, clues)
  tab
}

pub fn supply(tab: BrowserTab, clues: [Text]) {
  for at, clue in clues {
    if at > 0 { tab.click("Turn the page") }
    tab.click(offer(clue))
  }
}

pub fn choose_without_room(tab: BrowserTab, clue: Str) {
  tab.set_storage_full(true)
  tab.click(offer(clue))
  tab.set_storage_full(false)
}

// Writes a whole book, and turns to its summation.
pub fn finish(clues: [Text], at: Str = "/", browser: Str = "tab") -> BrowserTab {
  tab = write(clues, at: at, browser: browser)
  tab.click("Gather the guests")
  tab
}

// Lends the book whose summation is open, and gives the link that was copied, from its path on.
pub fn lend(tab: BrowserTab) -> Text {
  tab.click("Lend it to a friend")
  link = tab.copied() else panic("a link was copied")
  "/" + (link.cut_last('/').1 else panic("the link has a path"))
}

// Checks the count on the board against the marks that are drawn, and against the right answer.
pub fn expect_standing(tab: BrowserTab, count: Int) {
  expect tab.texts(css(".count")) == ["{count}"]
  expect tab.count(css(".mark.standing")) + tab.count(css(".mark.threatened")) == count
}

// Goes to a commission without a reload. The original is 0.
pub fn switch_to(tab: BrowserTab, number: Int) {
  tab.click("Commissions")
  tab.click(css("li:nth-child({number + 1}) .cover"))
}

// Leaves books in progress in the original, the first commission and the seventh.
pub fn three_books() -> BrowserTab {
  tab = write(["muddy_water", "silent_night"])
  switch_to(tab, 1)
  tab.click("Send for the Inspector")
  supply(tab, ["icy_water", "empty_corridor", "steady_pulses"])
  tab.click("Chapter Two")
  tab.click("Rewrite from here")

  switch_to(tab, 0)
  expect counts(tab) == ["144", "48", "24"] and not tab.is_visible("Undo")
  switch_to(tab, 1)
  tab.click("Undo")
  expect counts(tab) == ["100", "40", "20", "12"]

  tab.store(:local, "commission-7/draft", draft_text(["dry_boots"], 1), is_heard: false)
  tab.click("Chapter Four")
  tab.click(offer("silent_dog"))
  tab.reload()
  tab
}

// The numbers on the chapters' tabs.
pub fn counts(tab: BrowserTab) -> List<Text> { tab.texts(css("nav b")) }

// The books on the shelf.
pub fn titles(tab: BrowserTab) -> List<Text> {
  tab.click("Your shelf")
  found = tab.texts(css(".spine .title"))
  tab.click("Close")
  found
}

// The guests who have been unmasked, as the shelf shows them.
pub fn unmasked(tab: BrowserTab) -> List<Text> {
  tab.click("Your shelf")
  won = List.filled_by(tab.count(css("dialog .won")), at => {
    tab.name_of(css("dialog .trophies svg:nth-child({at + 1} of .won)"))
  })

  tab.click("Close")
  won
}

// What the nine covers say, with a dash for "Not begun".
pub fn progress(tab: BrowserTab) -> Text {
  tab.click("Commissions")
  found = tab.texts(css(".progress")).join(", ").replace("Not begun", "-")
  tab.click("Close")
  found
}

pub fn warnings(tab: BrowserTab) -> List<Text> { tab.texts(css(".notice[role=alert]")) }

pub fn says_unsaved(tab: BrowserTab) -> Bool {
  tab.has_text(css("body"), "Your changes couldn't be saved on this device.")
}

pub fn is_standing(tab: BrowserTab, solution: Str) -> Bool {
  tab.count(css(".mark.standing[data-solution='{solution}']")) == 1
}

// A book in progress and a shelf, as they're saved. These spell out the text for themselves, so a
// test that compares with one holds the page to the format.

pub fn draft_text(clues: [Text], page: Int) -> Text {
  `{"clues":[` + clues.map(clue => "\"{clue}\"").join(",") + `],"page":` + "{page}" + `}`
}

pub fn shelf_text(verdicts: [Solution]) -> Text {
  `{"verdicts":[` + verdicts.map(entry_text).join(",") + "]}"
}

pub fn entry_text(verdict: Solution) -> Text {
  (culprit, method, motive) = (verdict.culprit.name, verdict.method.name, verdict.motive.name)
  `{"culprit":"` + culprit + `","method":"` + method + `","motive":"` + motive + `"}`
}

// Where a commission saves its "draft" or its "shelf". The original is 0.
pub fn key_of(number: Int, name: Str) -> Text {
  if number == 0 { name } else { "commission-{number}/{name}" }
}

// Opens the page in a browser that has saved these texts.
pub fn open_saved(draft: Str? = none, shelf: Str? = none) -> BrowserTab {
  tab = open_blank_tab()
  tab.store(:local, "draft", draft)
  tab.store(:local, "shelf", shelf)
  tab.visit("/")
  tab
}

// The same, for any keys.
pub fn open_with(saved: [(Text, Text)], at: Str = "/") -> BrowserTab {
  tab = open_blank_tab()
  for (key, text) in saved { tab.store(:local, key, text) }
  tab.visit(at)
  tab
}

// Each key with its text, in the order of the keys.
pub fn all_saved(tab: BrowserTab) -> List<(Text, Text)> {
  keys = tab.stored_keys(:local).sorted()
  keys.map(key => (key, tab.stored(:local, key) else panic("a key has a text")))
}
