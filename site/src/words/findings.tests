import ../rules/clues { left_by }
import ../rules/commission { Commission }
import ../rules/story { Story }
import ../rules/tally { in_play }
import ./cast
import ./inquiries { opening }

test "no two clues are worded alike" {
  expect Set.of(Clue.all.map(clue => finding(clue).fact)).size == Clue.all.size
}

test "a clue calls its witness innocent, or the thief, just when it proves that" {
  clue = each(Clue.all)
  witness = clue.inquiry.witness else return
  suspects = in_play(left_by(:original, [clue])).guests
  meaning = finding(clue).meaning.lower_ascii()
  expect (meaning.starts_with("he is innocent") or meaning.starts_with("she is innocent"))
    == not suspects.has(witness)
  expect (meaning.starts_with("he is the thief") or meaning.starts_with("she is the thief"))
    == (suspects == [witness])
}

// The summation quotes these, and a guest can be accused of lying in one. Before you change a row,
// read it against the clue's meaning, and against `Clue.is_lie`.
table approved_fact(clue: Clue) -> Str {
  :icy_water        => "The water was ice-cold."
  :salt_water       => "The water tasted of salt."
  :muddy_water      => "The water tasted of mud."
  :no_romance       => "Lady Heron swore that nobody had stolen for love."
  :love_letter      => "Lady Heron had an alibi, and a love letter."
  :heron_slips      => "Lady Heron let something slip."
  :lantern          => "Colonel Coot said he had seen a lantern outside."
  :empty_grounds    => "Colonel Coot had an alibi, and saw nobody outside."
  :dark_prayer      => "Canon Teal said he had overheard a curse."
  :no_grudges       => "Canon Teal had an alibi, and knew of no grudge."
  :teal_slips       => "Canon Teal let something slip."
  :missing_tonic    => "Dr. Bittern said her nerve tonic had been taken."
  :steady_pulses    => "Dr. Bittern had an alibi, and found nobody nervous."
  :silent_night     => "Lola Plover said that no hinge had creaked."
  :creaking_hinge   => "Lola Plover had an alibi, and heard a hinge."
  :plover_slips     => "Lola Plover let something slip."
  :full_larder      => "Freddie Snipe said the sardines were all there."
  :missing_sardines => "Freddie Snipe had an alibi, and no sardines."
  :ash              => "There was ash on the carpet."
  :clean_carpet     => "There was no ash on the carpet."
  :dry_boots        => "Every boot in the house was dry."
  :wet_galoshes     => "A lady’s galoshes were wet through."
  :wet_brogues      => "A gentleman’s brogues were wet through."
  :asking_price     => "The blotter showed an asking price."
  :blank_blotter    => "The blotter was blank."
  :turned_portrait  => "The portrait had been turned to the wall."
  :staring_portrait => "The portrait had not been touched."
  :barking_dog      => "The dog had barked his head off."
  :silent_dog       => "The dog had done nothing in the night-time."
  :empty_corridor   => "The butler had seen nobody."
  :glint_of_glass   => "The butler had seen somebody in glasses."
  :bare_face        => "The butler had seen somebody without glasses."
}

test "each clue states the fact that was approved for it" {
  clue = each(Clue.all)
  expect finding(clue).fact == approved_fact(clue)
}

test "a witness has an alibi just when cleared, and only an unsupported word can be a lie" {
  clue = each(Clue.all)
  witness = clue.inquiry.witness else return
  fact = finding(clue).fact
  left = left_by(:original, [clue])
  expect fact.starts_with(cast.name(witness))
  expect fact.contains(" had an alibi") == left.all(it => it.culprit != witness)
  expect fact.contains(" let something slip") == left.all(it => it.culprit == witness)
  expect (fact.contains(" said ") or fact.contains(" swore ")) == left.any(it => clue.is_lie(it))
}

// The facts give every guest a sweetheart, a want of money, an injury and a guilty secret. So an
// innocent, who always tells the truth, may say that one of those wasn't the motive, or had been
// got over, but not that nobody has one.
const denials_of_the_facts = [
  "in love", "had a sweetheart", "short of money", "in debt", "been wronged", "been insulted",
  "had a secret", "had anything to hide",
]

test "no witness who may be innocent denies what The facts say of every guest" {
  clue = each(Clue.all)
  witness = clue.inquiry.witness else return
  if in_play(left_by(:original, [clue])).guests == [witness] { return }

  // The opening has the question, which a passage may answer with just a no.
  words = "{opening(clue.inquiry).text} {finding(clue).fact} {finding(clue).passage}"
  expect denials_of_the_facts.filter(denial => words.contains(denial)) == []
}

test "over every position, 297 offers have a cleared witness's sentence" {
  explained = Commission.all.flat_map(commission => explained_offers(Story(commission)))
  clues: List<Clue> = [:no_romance, :missing_tonic, :dark_prayer, :silent_night]
  expect explained.size == 297
  expect clues.map(clue => explained.count(it => it == clue)) == [108, 91, 84, 14]
}

// The offers from here on that say more than their meaning. It also checks that no cleared witness
// is left without a sentence for want of a row.
fn explained_offers(story: Story) -> List<Clue> {
  var explained = List<Clue>()
  for offer in story.offers() {
    clue = offer.clue
    if clue.inquiry is :coot | :snipe { expect not clue.has_cleared_witness(story.standing) }
    if meaning_in_chapter(clue, story.standing) != finding(clue).meaning { explained.push(clue) }

    var longer = story
    longer.supply(clue)
    explained.append(explained_offers(longer))
  }

  explained
}
