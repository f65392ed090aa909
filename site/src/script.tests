// What the summation of each book has to say, word for word, worked out in a plain way. All of the
// Inspector's own words are written out here, so that the page can't add or change one unnoticed.
// Before you change them, make sure that they state no new fact about the crime.
import test_tabs { BrowserTab, css }
import ./rules/clues { Clue }
import ./rules/commission { Commission }
import ./rules/library { Book, books }
import ./rules/solutions { Guest, Method, Motive, Solution, all_solutions }
import ./rules/story { Story }
import ./rules/summation { sum_up }
import ./words/cast
import ./words/findings { finding }

pub const chapter_names: List<Text> = [
  "Prologue", "Chapter One", "Chapter Two", "Chapter Three", "Chapter Four", "Chapter Five",
  "Chapter Six", "Chapter Seven", "Chapter Eight",
]

// The commissions as the editor gave them.
pub fn ruled_out_by(commission: Commission) -> List<Text> {
  match commission {
    :original => []
    :first => ["Canon Teal", "the otter"]
    :second => ["Lady Heron", "the ice double", "revenge"]
    :third => ["Freddie Snipe", "fear"]
    :fourth => ["Lola Plover", "the ice key"]
    :fifth => ["Colonel Coot"]
    :sixth => ["Lady Heron", "the fishing rod"]
    :seventh => ["Dr. Bittern", "the ice key"]
    :eighth => ["Canon Teal", "the fishing rod", "love"]
  }
}

table approved_last_word(culprit: Guest) -> Str {
  :heron   => "“Prison?” said Lady Heron. “I suppose that somebody has to open the prisoners’ letters.”"
  :coot    => "“Outflanked, by Jove,” said the Colonel. He held out his wrists, and was asleep before they reached the door."
  :teal    => "“I forgive you, Inspector,” said the Canon, which everybody felt was the wrong way round."
  :bittern => "Dr. Bittern took her own pulse. “Guilty,” she said. “How interesting.”"
  :plover  => "Lola Plover rose, and waited for silence. “From the top, darling,” she said. “I don’t think they heard at the back.”"
  :snipe   => "“I say, that’s awfully clever,” said Freddie. “What time do they have lunch in prison?”"
}

// Checks the whole of the open page, which goes on from the summation with `postscript`.
pub fn expect_summation(tab: BrowserTab, book: Book, postscript: Str) {
  expect tab.texts(css(".leaf")) == ["{script(book)} {postscript}"]

  culprit = book.verdict.culprit
  expect tab.attribute(css("[data-accused]"), "data-accused") == culprit.name
  expect tab.attribute(css(".plate"), "aria-label")
    == "The six guests, with the light on {cast.name(culprit)}"
  expect_marks(tab, [book.verdict])
}

// Checks that the board has just these solutions standing.
pub fn expect_marks(tab: BrowserTab, standing: [Solution]) {
  marks = standing.map(it => {
    ".mark.standing[data-solution='{it.culprit.name} {it.method.name} {it.motive.name}']"
  })

  expect tab.texts(css(".count")) == ["{standing.size}"]
  expect tab.count(css(".mark.standing")) == standing.size
  expect tab.count(css(marks.join(", "))) == standing.size
}

// Only the choice of clues to cite, which is proved, is taken from the page's own code.
fn script(book: Book) -> Text {
  summation = sum_up(Story.replay(book.commission, book.clues)) else panic("the book is finished")
  (cited, herrings) = (summation.cited, summation.red_herrings)
  var lines: List<Text> = [
    "The Summation The Case of the {finding(book.clues[book.clues.size - 1]).subject}",
    "“There were {fitting(book.commission, []).size} ways in which this might have happened,” said Inspector Dowse.",
    "“I shall tell you nothing that you do not already know.”",
  ]

  if book.commission != :original {
    given = listed(ruled_out_by(book.commission))
    lines.push("“I take as given what was ruled out before I came: {given}.”")
  }

  if herrings.size == 1 {
    lines.push("“First, a red herring. It fits, but I can do without it.”")
  }

  if herrings.size > 1 {
    lines.push("“First, the red herrings. They fit, but I can do without them.”")
  }

  for clue in herrings {
    lines.push("Ch. {chapter_of(clue, book)} {finding(clue).fact}")
  }

  for at, clue in cited {
    words = step(book, cited[..at], clue)
    lines.push(
      "Ch. {chapter_of(clue, book)} “{words}” {fitting(book.commission, cited[..=at]).size} left"
    )
  }

  lines.push("Point at a step to follow it on the board.")
  lines.push(accusation(book))
  lines.push(approved_last_word(book.verdict.culprit))
  lines.join(" ")
}

test "over all the summations that the page is held to, 292 steps call a witness cleared" {
  expect books.sum(book => script(book).split_text("has already been cleared").list().size - 1)
    == 292
}

fn chapter_of(clue: Clue, book: Book) -> Int {
  1 + (book.clues.find(clue) else panic("the clue is in the book"))
}

fn step(book: Book, earlier: [Clue], clue: Clue) -> Text {
  lead_in = match clue.inquiry.witness {
    none if earlier.is_empty() => "Consider the evidence. "
    some(witness) if witness == book.verdict.culprit => "I have kept one guest for the end. "
    some(_) if earlier.all(it => it.inquiry.witness is none) => "Now for the guests. "
    else => ""
  }

  chapters_before = book.clues[..chapter_of(clue, book) - 1]
  suspected = fitting(book.commission, chapters_before) + fitting(book.commission, earlier)
  lead_in + words_among(suspected, clue) + inference(book.commission, earlier, clue)
}

// The sentences for a cleared witness, as the owner gave them.
const approved_sentences: List<(Clue, Guest, Text)> = [
  (:no_romance, :heron, "She has already been cleared, so the motive was not love."),
  (:dark_prayer, :teal, "He has already been cleared, so the motive was revenge."),
  (:missing_tonic, :bittern, "She has already been cleared, so the motive was fear."),
  (
    :silent_night,
    :plover,
    "She has already been cleared, so no door, hatch or skylight was opened in the night.",
  ),
]

// A clue's fact and meaning, in the chapter that follows the earlier clues.
pub fn clue_words(commission: Commission, earlier: [Clue], clue: Clue) -> Text {
  words_among(fitting(commission, earlier), clue)
}

// A witness is called cleared only if they're the thief in none of these solutions.
fn words_among(suspected: [Solution], clue: Clue) -> Text {
  var words = "{finding(clue).fact} {finding(clue).meaning}"
  for (told, witness, sentence) in approved_sentences {
    if told == clue and not suspected.any(it => it.culprit == witness) { words.add(" {sentence}") }
  }

  words
}

// What a clue rules out that the earlier clues had left in play.
pub fn inference(commission: Commission, earlier: [Clue], clue: Clue) -> Text {
  before = fitting(commission, earlier)
  after = before.filter(it => clue.allows(it))
  var cleared = List<Text>(), dropped = List<Text>()
  for guest in Guest.all {
    if before.any(it => it.culprit == guest) and after.all(it => it.culprit != guest) {
      cleared.push(cast.name(guest))
    }
  }

  for method in Method.all {
    if before.any(it => it.method == method) and after.all(it => it.method != method) {
      dropped.push("the {method.name.replace("_", " ")}")
    }
  }

  for motive in Motive.all {
    if before.any(it => it.motive == motive) and after.all(it => it.motive != motive) {
      dropped.push(motive.name)
    }
  }

  var effects = List<Text>()
  if not cleared.is_empty() { effects.push("clears {listed(cleared)}") }
  if not dropped.is_empty() { effects.push("rules out {listed(dropped)}") }
  if effects.is_empty() { "" } else { " That {effects.join(", and ")}." }
}

fn listed(items: [Text]) -> Text {
  var text = ""
  for at, item in items {
    if at > 0 {
      text.add(if at + 1 == items.size { " and " } else { ", " })
    }

    text.add(item)
  }

  text
}

fn accusation(book: Book) -> Text {
  Solution { culprit, method, motive } = book.verdict
  var words = "{cast.how_it_works(method)} And why? {cast.gossip(culprit, motive)} "
  words.add(cast.temptation(motive))
  for at, clue in book.clues {
    if is_untrue(clue, book.verdict) {
      pronoun = if culprit is :heron | :bittern | :plover { "she" } else { "he" }
      words.add(" What is more, {pronoun} lied to me in {chapter_names[at + 1]}.")
    }
  }

  device = method.name.replace("_", " ")
  "“It was {cast.name(culprit)}, with the {device}, for {motive.name}.” “{words}”"
}

// Whether a witness's words are false, going by the English of the clue's fact.
fn is_untrue(clue: Clue, verdict: Solution) -> Bool {
  Solution { method, motive, .. } = verdict
  fact = finding(clue).fact
  if fact.contains("nobody had stolen for love") { return motive == :love }
  if fact.contains("overheard a curse") { return motive != :revenge }
  if fact.contains("nerve tonic had been taken") { return motive != :fear }
  if fact.contains("a lantern outside") { return method is :ice_double | :ice_key | :aquarium }
  if fact.contains("no hinge had creaked") {
    return method is :ice_key | :diving_suit | :fishing_rod
  }

  if fact.contains("sardines were all there") { return method is :aquarium | :fishing_rod | :otter }
  false
}

pub fn fitting(commission: Commission, clues: [Clue]) -> List<Solution> {
  out = ruled_out_by(commission)
  all_solutions.filter(it => {
    words: List<Text> = [cast.name(it.culprit), cast.the_method(it.method), it.motive.name]
    clues.all(clue => clue.allows(it)) and not words.any(word => out.has(word))
  })
}
