// What the reader is told before the first chapter, about the guests, the methods and the motives.
// The summation quotes these same sentences, which is how it avoids bringing in a new fact.
import ../rules/solutions { Guest, Method, Motive, Solution }

pub table name(guest: Guest) -> Str {
  :heron   => "Lady Heron"
  :coot    => "Colonel Coot"
  :teal    => "Canon Teal"
  :bittern => "Dr. Bittern"
  :plover  => "Lola Plover"
  :snipe   => "Freddie Snipe"
}

pub table sketch(guest: Guest) -> Str {
  :heron   => "The Admiral’s sister, who reads everybody’s letters."
  :coot    => "Late of the Camel Corps. Has not slept since 1898."
  :teal    => "A gentle soul, and a gifted overhearer."
  :bittern => "The local physician, who takes pulses uninvited."
  :plover  => "A soprano, with perfect pitch and three former husbands."
  :snipe   => "The Admiral’s nephew, who is usually near the larder."
}

pub table method_label(method: Method) -> Str {
  :ice_double  => "Ice double"
  :ice_key     => "Ice key"
  :aquarium    => "Aquarium"
  :diving_suit => "Diving suit"
  :fishing_rod => "Fishing rod"
  :otter       => "Otter"
}

pub fn the_method(method: Method) -> Text { "the {method_label(method).lower_ascii()}" }

pub table how_it_works(method: Method) -> Str {
  :ice_double  => "The Swan was swapped for a copy in ice, which spent the night melting."
  :ice_key     => "The door was opened with a key cast in ice, which was slid back under it to melt."
  :aquarium    => "The Swan was sunk in the tank, where crystal can’t be seen, and the sea water overflowed."
  :diving_suit => "The thief walked in from the bay and came up, dripping, through the smugglers’ hatch."
  :fishing_rod => "The Swan was hooked through the skylight, and the gutter dripped in after it."
  :otter       => "A trained otter was sent up the drain from the lily pond, and shook itself on arrival."
}

pub table motive_label(motive: Motive) -> Str {
  :love    => "Love"
  :money   => "Money"
  :revenge => "Revenge"
  :fear    => "Fear"
}

pub table temptation(motive: Motive) -> Str {
  :love    => "The Swan would make a magnificent present."
  :money   => "A London dealer would pay four hundred guineas for the Swan."
  :revenge => "The Admiral loves the Swan more than any living thing."
  :fear    => "A valuer was coming on Monday, to look at the Swan very closely."
}

pub fn gossip(guest: Guest, motive: Motive) -> Str {
  match (guest, motive) {
    (:heron, :love) =>
      "Lady Heron has adored the harbourmaster for thirty years, and he collects swans."
    (:heron, :money) => "Lady Heron has lost a fortune at bridge, most of it to a bishop."
    (:heron, :revenge) => "The Admiral once named a dredger after Lady Heron."
    (:heron, :fear) => "Lady Heron sold the Swan’s ruby eyes, and replaced them with cough drops."

    (:coot, :love) =>
      "Colonel Coot told a widow in Torquay that he won the Swan, and she wants to see it."
    (:coot, :money) => "Colonel Coot put his whole pension into Welsh bananas."
    (:coot, :revenge) => "The Admiral rammed Colonel Coot’s dinghy at the last buoy, and waved."
    (:coot, :fear) => "Colonel Coot shot off the Swan’s beak, and stuck it back with moustache wax."

    (:teal, :love) => "Canon Teal worships the organist, who thinks the Swan would suit her piano."
    (:teal, :money) => "Canon Teal’s church roof lets in more than it keeps out."
    (:teal, :revenge) => "The Admiral times Canon Teal’s sermons, aloud."
    (:teal, :fear) =>
      "Canon Teal borrowed the Swan for a christening, and the baby bit a piece out."

    (:bittern, :love) => "Dr. Bittern is secretly engaged to the man who always comes second."
    (:bittern, :money) => "Dr. Bittern needs a new laboratory, having blown up the last."
    (:bittern, :revenge) => "The Admiral has called Dr. Bittern ‘nurse’ for nineteen years."
    (:bittern, :fear) =>
      "Dr. Bittern once tried out an acid on the Swan’s underside, and it worked."

    (:plover, :love) => "Lola Plover’s favourite tenor will not come back to her without a swan."
    (:plover, :money) => "Lola Plover’s diamonds are hired, and are due back on Tuesday."
    (:plover, :revenge) =>
      "The Admiral slept through Lola Plover’s Tosca, in the front row, in a hat."
    (:plover, :fear) => "Lola Plover cracked the Swan from neck to tail with a top C."

    (:snipe, :love) =>
      "Freddie Snipe promised the Swan to a girl at a dance, and hopes to remember which."
    (:snipe, :money) => "Freddie Snipe’s bookmaker has begun calling in person."
    (:snipe, :revenge) => "The Admiral has cut Freddie Snipe out of his will, in favour of the dog."
    (:snipe, :fear) => "Freddie Snipe had a limerick engraved under the Swan’s wing, for a bet."
  }
}

pub fn theory(solution: Solution) -> Text {
  "{name(solution.culprit)}, with {the_method(solution.method)}, for {solution.motive.name}"
}

expect theory(Solution { culprit: :teal, method: :ice_key, motive: :fear })
  == "Canon Teal, with the ice key, for fear"
