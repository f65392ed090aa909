import test_tabs { css, open_tab }
import ../helpers { write }
import ../script { ruled_out_by }

with test_tabs

// One that was filed under the wrong guest, method or motive would make no sense.
table key_word(subject: Str) -> Str {
  "Lady Heron"      => "Her maid"
  "Colonel Coot"    => "bugle"
  "Canon Teal"      => "commandment"
  "Dr. Bittern"     => "explosion"
  "Lola Plover"     => "gown"
  "Freddie Snipe"   => "drops"
  "the ice double"  => "carve ice"
  "the ice key"     => "snap any key"
  "the fishing rod" => "only rod"
  "the otter"       => "trained otter"
  "love"            => "romance"
  "revenge"         => "hurt the Admiral"
  "fear"            => "valuer"
  else              => panic("nothing else is ruled out")
}

test "the Prologue and The facts say what's ruled out and why, and the board has it struck out" {
  commission = each(Commission.all[1..])
  subjects = ruled_out_by(commission)
  tab = open_tab("/?commission={Int(commission)}")
  labels = subjects.map(subject => subject.replace("the ", "").lower_ascii())
  expect tab.texts(css(".board .out")).map(label => label.lower_ascii()) == labels
  prologue = tab.texts(css(".leaf .rulings"))

  tab.click("The facts")
  lines = tab.texts(css("dialog .rulings p"))
  expect lines.size == subjects.size and prologue == [lines.join(" ")]
  for at, subject in subjects {
    expect lines[at].replace(" for ", " ").starts_with("It was not {subject}. ")
    expect lines[at].contains(key_word(subject))
  }

  var struck = List<Text>()
  for section in ["The guests", "The methods", "The motives"] {
    tab.click(section)
    struck.append(tab.texts(css("dialog s")).map(label => label.lower_ascii()))
  }

  expect struck == labels
}

test "the Prologue counts only what's left" {
  tab = open_tab("/")
  expect tab.has_text(
    css(".leaf"),
    "One of six guests took it, in one of six ways, for one of four reasons.",
  )
  expect tab.count(css(".rulings")) == 0
  tab.visit("/?commission=3")
  expect tab.has_text(
    css(".leaf"),
    "One of five guests took it, in one of six ways, for one of three reasons.",
  )
}

test "the board blames the commission, and not a clue, for what it ruled out" {
  tab = write(["salt_water"], at: "/?commission=3")
  tab.hover(css("[data-solution='snipe otter love']"))
  expect tab.has_text(css(".caption"), "Ruled out from the start: It was not Freddie Snipe.")
  tab.hover(css("[data-solution='coot aquarium fear']"))
  expect tab.has_text(css(".caption"), "Ruled out from the start: It was not for fear.")
  tab.hover(css("[data-solution='coot otter love']"))
  expect tab.has_text(css(".caption"), "Ruled out: The water tasted of salt.")
}

test "a solution has a ruling against it just when the commission doesn't allow it" (
  commission: Commission,
  solution: Solution,
) {
  expect (ruling_against(commission, solution) is none) == commission.allows(solution)
}
