// The words that join the summation together. None of them states a new fact about the crime.
import ../rules/clues { Clue }
import ../rules/commission { Commission }
import ../rules/solutions { Guest, Solution }
import ../rules/summation { chapter_of_lie }
import ./commissions { rulings }
import ./findings { finding }
import ./phrases { and_list, chapter_name }

// A book is named for its last clue, so that its title doesn't give the thief away.
pub fn subject(clues: [Clue]) -> Text {
  finding(clues.last() else panic("a book has at least one chapter")).subject
}

pub fn title(clues: [Clue]) -> Text { "The Case of the {subject(clues)}" }

expect title([:salt_water, :silent_dog]) == "The Case of the Incurious Dog"

// What she takes as given, if the commission rules anything out.
pub fn premise(commission: Commission) -> Text? {
  subjects = rulings(commission).map(ruling => ruling.subject)
  if subjects.is_empty() { return none }
  "I take as given what was ruled out before I came: {and_list(subjects)}."
}

// What she says before a step of her argument, where it changes direction.
pub fn lead_in(previous: Clue?, clue: Clue, culprit: Guest) -> Text? {
  witness = clue.inquiry.witness
  if witness == culprit { return "I have kept one guest for the end." }
  if previous is none and witness is none { return "Consider the evidence." }
  if previous?.inquiry.witness is none and witness is not none { return "Now for the guests." }
  none
}

expect lead_in(none, :ash, :coot) == "Consider the evidence."
expect lead_in(:ash, :dry_boots, :coot) is none
expect lead_in(:ash, :no_romance, :coot) == "Now for the guests."
expect lead_in(:no_romance, :no_grudges, :coot) is none
expect lead_in(:no_romance, :lantern, :coot) == "I have kept one guest for the end."

// What she adds if the thief lied to her.
pub fn reproach(clues: [Clue], verdict: Solution) -> Text? {
  chapter = try chapter_of_lie(clues, verdict)
  pronoun = if verdict.culprit.is_lady() { "she" } else { "he" }
  "What is more, {pronoun} lied to me in {chapter_name(chapter)}."
}

pub table last_word(culprit: Guest) -> Str {
  :heron   => "“Prison?” said Lady Heron. “I suppose that somebody has to open the prisoners’ letters.”"
  :coot    => "“Outflanked, by Jove,” said the Colonel. He held out his wrists, and was asleep before they reached the door."
  :teal    => "“I forgive you, Inspector,” said the Canon, which everybody felt was the wrong way round."
  :bittern => "Dr. Bittern took her own pulse. “Guilty,” she said. “How interesting.”"
  :plover  => "Lola Plover rose, and waited for silence. “From the top, darling,” she said. “I don’t think they heard at the back.”"
  :snipe   => "“I say, that’s awfully clever,” said Freddie. “What time do they have lunch in prison?”"
}
