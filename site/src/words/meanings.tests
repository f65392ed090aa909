// Reads each clue's meaning as English, and compares what it says with what the clue allows. The
// reader knows nothing of the clues or their code. It panics at words that it doesn't know, so a
// meaning that's put in a new way needs a row in `phrase`.
import ../rules/clues { Clue }
import ../rules/solutions { Guest, Method, Motive, Solution, all_solutions }
import ./findings { finding, meaning_in_chapter }

test "each clue's meaning is true of just the solutions that the clue allows" {
  clue = each(Clue.all)
  misread = all_solutions.filter(solution => {
    is_true(finding(clue).meaning, clue.inquiry.witness, solution) != clue.allows(solution)
  })

  expect misread == []
}

test "with a cleared witness's sentence, the words are true of just the solutions that are left" {
  clue: Clue = each(:no_romance, :dark_prayer, :missing_tonic, :silent_night)
  witness = clue.inquiry.witness
  standing = all_solutions.filter(solution => witness != solution.culprit)
  sentence = meaning_in_chapter(clue, standing).strip_prefix("{finding(clue).meaning} ")
    else panic("the sentence follows the meaning")
  expect all_solutions.filter(solution => is_true(sentence, witness, solution))
    == standing.filter(solution => clue.allows(solution))
}

test "the reader follows the sense of a sentence that no clue uses" {
  solution = Solution { culprit: :teal, method: :otter, motive: :money }
  expect is_true("The motive was money.", none, solution)
  expect not is_true("The motive was love.", none, solution)
  expect not is_true("He is innocent, and the motive was money.", :teal, solution)
  expect is_true("Either the motive was fear, or the thief is a gentleman.", none, solution)
  expect not is_true("It was not the aquarium, nor the otter.", none, solution)

  either_way = "If he is innocent, the motive was money. If he is the thief, it was not."
  expect is_true(either_way, :coot, solution) and not is_true(either_way, :teal, solution)
}

// What the words are judged against.
data Scene { solution: Solution, is_witness_guilty: Bool }

// Whether the meaning is true of the solution, where "he" or "she" is the witness.
fn is_true(meaning: Str, witness: Guest?, solution: Solution) -> Bool {
  scene = Scene { solution, is_witness_guilty: witness == solution.culprit }
  var words = meaning.lower_ascii()
  if witness is some(guest) {
    pronoun = if guest is :heron | :bittern | :plover { "she" } else { "he" }
    words = words.replace("{pronoun} is ", "the witness is ")
    words = words.replace("{pronoun} has already been cleared", "the witness is innocent")
  }

  sentences =
    (words.strip_suffix(".") else panic("a meaning ends with a full stop")).split_text(". ").list()
  var holds = true, topic = ""
  for sentence in sentences {
    if sentence.strip_prefix("if ")?.cut_text(", ") is some((condition, some(outcome))) {
      follows = match outcome {
        "it was" | "one was" => affirms(topic, scene)
        "it was not" => not affirms(topic, scene)
        else => clause(outcome, scene)
      }

      if clause(condition, scene) and not follows { holds = false }
      topic = outcome
    } else if not clause(sentence, scene) {
      holds = false
    }
  }

  holds
}

// Whether the clause would be true with its "no" or its "not" left out.
fn affirms(words: Str, scene: Scene) -> Bool {
  clause(words, scene) != (words.starts_with("no ") or words.contains(" not "))
}

// The joining words are tried from the loosest to the tightest.
fn clause(words: Str, scene: Scene) -> Bool {
  if phrase(words, scene) is some(answer) { return answer }

  for joint in [": ", ", so ", ", from ", ", and "] {
    if words.contains(joint) { return not parts(words, joint, scene).has(false) }
  }

  if words.strip_prefix("it was not ") is some(rest) {
    return not parts(rest, ", nor ", scene).has(true)
  }

  for opening in ["it was ", "either "] {
    if words.strip_prefix(opening) is some(rest) { return clause(rest, scene) }
  }

  for joint in [", or ", " or "] {
    if words.cut_text(joint) is (first, some(last)) {
      is_last_true = clause(last, scene)
      return is_last_true or parts(first, ", ", scene).has(true)
    }
  }

  panic("the reader doesn't know the words “{words}”")
}

fn parts(words: Str, joint: Str, scene: Scene) -> List<Bool> {
  words.split_text(joint).list().map(part => clause(part, scene))
}

// The guests and the methods are listed by name, so that a slip in one of their traits shows too.
fn phrase(words: Str, scene: Scene) -> Bool? {
  Solution { culprit, method, motive } = scene.solution
  for it in Motive.all {
    if words == "the motive was {it.name}" or words == "for {it.name}" { return motive == it }
    if words == "the motive was not {it.name}" { return motive != it }
  }

  for it in Method.all {
    if words == "the {it.name.replace("_", " ")}" { return method == it }
  }

  match words.strip_prefix("the thief ") else words {
    "the witness is innocent" => not scene.is_witness_guilty
    "the witness is the thief" => scene.is_witness_guilty
    "the witness is the thief and would say anything" => scene.is_witness_guilty

    "is a lady" => culprit is :heron | :bittern | :plover
    "is a gentleman" => culprit is :coot | :teal | :snipe
    "is a smoker" => culprit is :bittern | :snipe
    "does not smoke" => culprit is :heron | :coot | :teal | :plover
    "wears glasses" => culprit is :coot | :teal | :bittern
    "wears no glasses" => culprit is :heron | :plover | :snipe
    "one of the admiral’s family" => culprit is :heron | :snipe

    "it had been ice" => method is :ice_double | :ice_key
    "it was sea water" => method is :aquarium | :diving_suit
    "it came from the gutter or the pond" => method is :fishing_rod | :otter
    "worked indoors" => method is :ice_double | :ice_key | :aquarium
    "worked out of doors" => method is :diving_suit | :fishing_rod | :otter
    "set foot in the room" => method is :ice_double | :ice_key | :aquarium | :diving_suit
    "never set foot in the room" => method is :fishing_rod | :otter
    "struck before the door was locked" => method is :ice_double | :aquarium
    "the theft came after the door was locked" => method is not :ice_double | :aquarium
    "the door, the hatch or the skylight was opened in the night" =>
      method is :ice_key | :diving_suit | :fishing_rod
    "no door, hatch or skylight was opened in the night" =>
      method is :ice_double | :aquarium | :otter
    "used sardines" | "to pay the otter, oil the rod, or distract the aquarium’s eel" =>
      method is :otter | :fishing_rod | :aquarium
    "the method needed no sardines" => method is :ice_double | :ice_key | :diving_suit

    "nobody had written to a dealer" => motive != :money
    "a frightened thief would have turned it round" => true
    else => none
  }
}
