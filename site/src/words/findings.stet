// The words for each clue. Its fact and its meaning are shown before the reader chooses, and are
// all that the summation may quote. A meaning has to say just what `Clue.allows` does.
import ../rules/clues { Clue }
import ../rules/solutions { Solution }

// `passage` ends the chapter, and `subject` names a book that this clue brings to its close.
pub data Finding { fact: Text, meaning: Text, passage: Text, subject: Text }

// What the clue means in its chapter, given the solutions that were standing as that opened.
pub fn meaning_in_chapter(clue: Clue, at_opening: [Solution]) -> Text {
  meaning_of(clue, clue.has_cleared_witness(at_opening))
}

pub fn meaning_of(clue: Clue, is_witness_cleared: Bool) -> Text {
  meaning = finding(clue).meaning
  sentence = once_cleared(clue) else return meaning
  if is_witness_cleared { "{meaning} {sentence}" } else { meaning }
}

// The Colonel and Freddie need no row, since they're never questioned once they're cleared.
table once_cleared(clue: Clue) -> Str? {
  :no_romance    => "She has already been cleared, so the motive was not love."
  :dark_prayer   => "He has already been cleared, so the motive was revenge."
  :missing_tonic => "She has already been cleared, so the motive was fear."
  :silent_night  => "She has already been cleared, so no door, hatch or skylight was opened in the night."
  else           => none
}

pub fn finding(clue: Clue) -> Finding {
  match clue {
    :icy_water => Finding {
      fact: "The water was ice-cold.",
      meaning: "It had been ice: either the ice double or the ice key.",
      passage: "“Nothing at all,” she said, “and it hurts my teeth.”",
      subject: "Cold Puddle",
    }
    :salt_water => Finding {
      fact: "The water tasted of salt.",
      meaning: "It was sea water, from either the aquarium or the diving suit.",
      passage: "“The English Channel,” she said. “A recent vintage.”",
      subject: "Salt Puddle",
    }
    :muddy_water => Finding {
      fact: "The water tasted of mud.",
      meaning: "It came from the gutter or the pond: either the fishing rod or the otter.",
      passage: "“Dead leaves,” she said, “with a long finish of frog.”",
      subject: "Muddy Puddle",
    }

    :no_romance => Finding {
      fact: "Lady Heron swore that nobody had stolen for love.",
      meaning: "If she is innocent, the motive was not love. If she is the thief, it was.",
      passage: "“In this house? Certainly not. I should have read about it.”",
      subject: "Loveless House",
    }
    :love_letter => Finding {
      fact: "Lady Heron had an alibi, and a love letter.",
      meaning: "She is innocent, and the motive was love.",
      passage: "She and her maid had been at the kettle since tea, with the guests’ post. "
        + "One unsigned page began, “My own, you shall have it by Monday.”",
      subject: "Steamed Letter",
    }
    :heron_slips => Finding {
      fact: "Lady Heron let something slip.",
      meaning: "She is the thief, and it was not for love.",
      passage: "“Love!” said Lady Heron. “As though I would do it for that.” "
        + "The clock was heard to tick for some time.",
      subject: "Ticking Clock",
    }

    :lantern => Finding {
      fact: "Colonel Coot said he had seen a lantern outside.",
      meaning: "Either the thief worked out of doors, or he is the thief and would say anything.",
      passage: "“Lantern, madam. Bobbing. Went behind the rhododendrons.” "
        + "Nobody else had been there to see it.",
      subject: "Bobbing Lantern",
    }
    :empty_grounds => Finding {
      fact: "Colonel Coot had an alibi, and saw nobody outside.",
      meaning: "He is innocent, and the thief worked indoors.",
      passage: "He had held the terrace from tea until dawn, explaining Omdurman to the gardener. "
        + "Not a soul had passed, though the gardener had prayed for one.",
      subject: "Sleepless Colonel",
    }

    :dark_prayer => Finding {
      fact: "Canon Teal said he had overheard a curse.",
      meaning: "If he is innocent, the motive was revenge. If he is the thief, it was not.",
      passage: "“Somebody in the chapel was praying for the Admiral,” he said unhappily. "
        + "“To be eaten. I could not see who.”",
      subject: "Unchristian Prayer",
    }
    :no_grudges => Finding {
      fact: "Canon Teal had an alibi, and knew of no grudge.",
      meaning: "He is innocent, and the motive was not revenge.",
      passage: "The housemaids had found him stuck in the dumb waiter, where he had heard the "
        + "whole house say its prayers. Everyone had forgiven the Admiral.",
      subject: "Dumb Waiter",
    }
    :teal_slips => Finding {
      fact: "Canon Teal let something slip.",
      meaning: "He is the thief, and it was for revenge.",
      passage: "“Vengeance is mine!” cried the Canon, and added, a good deal too late, "
        + "“saith the Lord.”",
      subject: "Late Quotation",
    }

    :missing_tonic => Finding {
      fact: "Dr. Bittern said her nerve tonic had been taken.",
      meaning: "Either the motive was fear, or she is the thief and would say anything.",
      passage: "“A full pint, out of my bag. Enough to calm a regiment.” "
        + "There was only her word that the bottle had ever been full.",
      subject: "Empty Bottle",
    }
    :steady_pulses => Finding {
      fact: "Dr. Bittern had an alibi, and found nobody nervous.",
      meaning: "She is innocent, and the motive was not fear.",
      passage: "She had been in the village since noon, delivering twins. At breakfast she had "
        + "taken every pulse at the table, and found them all disappointingly calm.",
      subject: "Steady Pulse",
    }

    :silent_night => Finding {
      fact: "Lola Plover said that no hinge had creaked.",
      meaning: "If she is innocent, no door, hatch or skylight was opened in the night. "
        + "If she is the thief, one was.",
      passage: "“Not one hinge, darling. And every hinge in this house is a contralto.”",
      subject: "Silent Night",
    }
    :creaking_hinge => Finding {
      fact: "Lola Plover had an alibi, and heard a hinge.",
      meaning: "She is innocent, and the door, the hatch or the skylight was opened in the night.",
      passage: "“At two o’clock. B flat, and a shade under.” Her dresser, who had been unpicking "
        + "her from a gown since six, had heard it too.",
      subject: "Flat Hinge",
    }
    :plover_slips => Finding {
      fact: "Lola Plover let something slip.",
      meaning: "She is the thief, and no door, hatch or skylight was opened in the night.",
      passage: "“Hinges, darling? I never touched a hinge.” "
        + "She had always been unable to let a performance go uncredited.",
      subject: "Uncredited Performance",
    }

    :full_larder => Finding {
      fact: "Freddie Snipe said the sardines were all there.",
      meaning: "Either the method needed no sardines, or he is the thief and would say anything.",
      passage: "“All present and correct. Especially the sardines.” "
        + "He was leaning on the larder door, but then he generally was.",
      subject: "Twelve Sardines",
    }
    :missing_sardines => Finding {
      fact: "Freddie Snipe had an alibi, and no sardines.",
      meaning: "He is innocent, and the thief used sardines: to pay the otter, oil the rod, "
        + "or distract the aquarium’s eel.",
      passage: "Cook had locked him in the larder at five, as a lesson. "
        + "He had eaten everything in it, and could swear that somebody had beaten him to the fish.",
      subject: "Missing Sardines",
    }

    :ash => Finding {
      fact: "There was ash on the carpet.",
      meaning: "The thief is a smoker, and set foot in the room.",
      passage: "A little grey heap, a yard from the pedestal. "
        + "She had read a monograph on the subject, and was able to identify it as ash.",
      subject: "Grey Ash",
    }
    :clean_carpet => Finding {
      fact: "There was no ash on the carpet.",
      meaning: "Either the thief does not smoke, or never set foot in the room.",
      passage: "She rose after forty minutes with a button, a cramp, and no ash whatever.",
      subject: "Clean Carpet",
    }

    :dry_boots => Finding {
      fact: "Every boot in the house was dry.",
      meaning: "The thief worked indoors.",
      passage: "They were as dry as the Canon’s sermons, and rather better attended.",
      subject: "Dry Boots",
    }
    :wet_galoshes => Finding {
      fact: "A lady’s galoshes were wet through.",
      meaning: "The thief is a lady, and worked out of doors.",
      passage: "They were a size five, and they squelched. "
        + "All three ladies said that they took a four.",
      subject: "Wet Galoshes",
    }
    :wet_brogues => Finding {
      fact: "A gentleman’s brogues were wet through.",
      meaning: "The thief is a gentleman, and worked out of doors.",
      passage: "She poured half a pint out of the left one. "
        + "All three gentlemen said that they had never seen it before.",
      subject: "Sodden Brogue",
    }

    :asking_price => Finding {
      fact: "The blotter showed an asking price.",
      meaning: "The motive was money.",
      passage: "“…not a penny under four hundred,” said the mirror, in disguised capitals.",
      subject: "Four Hundred Guineas",
    }
    :blank_blotter => Finding {
      fact: "The blotter was blank.",
      meaning: "Nobody had written to a dealer, so the motive was not money.",
      passage: "It said nothing, backwards. She looked for a while longer all the same.",
      subject: "Blank Blotter",
    }

    :turned_portrait => Finding {
      fact: "The portrait had been turned to the wall.",
      meaning: "The thief set foot in the room, and the motive was fear.",
      passage: "Brown paper and string. Somebody had been unable to work with that eye upon them.",
      subject: "Turned Portrait",
    }
    :staring_portrait => Finding {
      fact: "The portrait had not been touched.",
      meaning: "A frightened thief would have turned it round. Either the motive was not fear, "
        + "or the thief never set foot in the room.",
      passage: "The Admiral glared out as usual. The Inspector found that she had saluted.",
      subject: "Admiral’s Eye",
    }

    :barking_dog => Finding {
      fact: "The dog had barked his head off.",
      meaning: "It was the otter, the diving suit, or one of the Admiral’s family.",
      passage: "Bosun opened his mouth to explain, and produced only a hoarse creak.",
      subject: "Hoarse Bulldog",
    }
    :silent_dog => Finding {
      fact: "The dog had done nothing in the night-time.",
      meaning: "It was not the otter, nor the diving suit, nor one of the Admiral’s family.",
      passage: "“That is the curious incident,” said the Inspector. "
        + "Bosun, who had heard it before, went back to sleep.",
      subject: "Incurious Dog",
    }

    :empty_corridor => Finding {
      fact: "The butler had seen nobody.",
      meaning: "The theft came after the door was locked.",
      passage: "“No one, madam. It was the pleasantest moment of my day.”",
      subject: "Empty Corridor",
    }
    :glint_of_glass => Finding {
      fact: "The butler had seen somebody in glasses.",
      meaning: "The thief wears glasses, and struck before the door was locked.",
      passage: "“A figure withdrawing, madam, and a glint at about the level of the eye. "
        + "It was not my place to recognise it.”",
      subject: "Glint in the Dusk",
    }
    :bare_face => Finding {
      fact: "The butler had seen somebody without glasses.",
      meaning: "The thief wears no glasses, and struck before the door was locked.",
      passage: "“A figure withdrawing, madam. My candle found nothing on the face to glint at, "
        + "and I did not like to look further.”",
      subject: "Barefaced Thief",
    }
  }
}
