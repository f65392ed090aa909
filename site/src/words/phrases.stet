// Sentences that are put together from the state of the case.
import ../rules/tally { Tally }
import ./cast

const number_words: List<Text> = ["One", "Two", "Three", "Four", "Five", "Six", "Seven", "Eight"]

pub fn chapter_name(chapter: Int) -> Text { "Chapter {number_words[chapter - 1]}" }

pub fn in_words(count: Int) -> Text { number_words[count - 1].lower_ascii() }

// What's said when the case closes in this chapter.
pub fn closure(chapter: Int, last_chapter: Int) -> Text {
  if chapter == last_chapter { return "Somebody is guilty, and not a chapter too soon!" }
  "Somebody is guilty, {(last_chapter - chapter).with_noun("chapter", "chapters")} too soon."
}

pub fn and_list(items: [Text]) -> Text {
  if items.size <= 2 { return items.join(" and ") }
  "{items[..items.size - 1].join(", ")} and {items[items.size - 1]}"
}

expect and_list(["a"]) == "a" and and_list(["a", "b"]) == "a and b"
expect and_list(["a", "b", "c"]) == "a, b and c"

// What a clue has put out of the question altogether. It's empty if the clue only thinned the
// field.
pub fn consequence(lost: Tally) -> Text {
  guests = lost.guests.map(guest => Text(cast.name(guest)))
  ideas =
    lost.methods.map(method => cast.the_method(method)) + lost.motives.map(it => Text(it.name))
  match (guests.is_empty(), ideas.is_empty()) {
    (true, true) => ""
    (false, true) => "That clears {and_list(guests)}."
    (true, false) => "That rules out {and_list(ideas)}."
    (false, false) => "That clears {and_list(guests)}, and rules out {and_list(ideas)}."
  }
}

expect consequence(Tally { guests: [], methods: [], motives: [] }) == ""

expect consequence(Tally { guests: [:coot], methods: [], motives: [] })
  == "That clears Colonel Coot."

expect consequence(Tally { guests: [], methods: [:otter], motives: [:love] })
  == "That rules out the otter and love."

expect consequence(Tally { guests: [:heron, :teal], methods: [], motives: [:fear] })
  == "That clears Lady Heron and Canon Teal, and rules out fear."
