// How each chapter opens. An inquiry can come at any point in a book, so none of these depends on
// what went before.
import ../rules/clues { Inquiry }

pub data Opening { title: Text, text: Text, question: Text }

pub fn opening(inquiry: Inquiry) -> Opening {
  match inquiry {
    :water => Opening {
      title: "In Which the Water Is Tasted",
      text: "Inspector Dowse knelt, drew off one glove, and dipped a finger in the puddle. "
        + "To the butler’s lasting distress, she put it in her mouth.",
      question: "How did it taste?",
    }
    :heron => Opening {
      title: "In Which Lady Heron Receives",
      text: "Lady Heron granted the police four minutes and the hard chair. "
        + "The Inspector spent them asking whether anybody in the house had stolen for love.",
      question: "What did Lady Heron say?",
    }
    :coot => Opening {
      title: "In Which the Colonel Reports",
      text: "Colonel Coot had been awake all night, as usual, in case of camels. "
        + "The Inspector asked whether he had seen anyone in the grounds.",
      question: "What did the Colonel say?",
    }
    :teal => Opening {
      title: "In Which the Canon Is Confessed",
      text: "Canon Teal was discovered behind a curtain, where he said he did his best thinking. "
        + "The Inspector asked whether anybody bore the Admiral a grudge.",
      question: "What did the Canon say?",
    }
    :bittern => Opening {
      title: "In Which the Doctor Is Consulted",
      text: "Dr. Bittern looked at the Inspector’s tongue before allowing her to use it. "
        + "Had any of the guests, the Inspector asked, seemed frightened?",
      question: "What did the Doctor say?",
    }
    :plover => Opening {
      title: "In Which Miss Plover Sings",
      text: "Lola Plover, who could name the key of a sneeze, had the bedroom next to the "
        + "trophy room. The Inspector asked whether she had heard anything being opened.",
      question: "What did Miss Plover say?",
    }
    :snipe => Opening {
      title: "In Which Freddie Helps",
      text: "Freddie Snipe knew the larder as other men know their Shakespeare. "
        + "The Inspector asked him whether anything had gone from it.",
      question: "What did Freddie say?",
    }
    :carpet => Opening {
      title: "In Which the Law Lies Down",
      text: "The Inspector lay on her front and went over the carpet with her lens, "
        + "keeping a little ahead of the puddle.",
      question: "What did she find?",
    }
    :boots => Opening {
      title: "In Which the Boots Are Called",
      text: "“People will say anything,” said the Inspector, “but boots have no imagination.” "
        + "She had every pair in the house brought up, and felt inside them.",
      question: "Were any of them wet?",
    }
    :blotter => Opening {
      title: "In Which a Blotter Reflects",
      text: "The Inspector sent for the only blotter in the house, and held it up to a mirror. "
        + "She had waited her whole career to do this.",
      question: "What did it say?",
    }
    :portrait => Opening {
      title: "In Which the Admiral Hangs",
      text: "A dust sheet had fallen across the Admiral’s portrait, whose stare had once quelled "
        + "a mutiny. The Inspector twitched it aside.",
      question: "What was underneath?",
    }
    :dog => Opening {
      title: "In Which There Is a Dog",
      text: "Bosun, who sleeps outside the trophy room, barks at otters, at diving suits and at "
        + "the Admiral’s family. The Inspector asked what he had done in the night-time.",
      question: "What had the dog done?",
    }
    :butler => Opening {
      title: "In Which the Butler Didn’t Do It",
      text: "The Inspector rang for Grebe, who was already in the room. "
        + "Had he noticed anyone, she asked, when he came along in the dusk to lock up?",
      question: "What had the butler seen?",
    }
  }
}

// The inquiry as she would jot it down.
pub table errand(inquiry: Inquiry) -> Str {
  :water    => "Taste the water"
  :heron    => "Question Lady Heron"
  :coot     => "Question Colonel Coot"
  :teal     => "Question Canon Teal"
  :bittern  => "Question Dr. Bittern"
  :plover   => "Question Lola Plover"
  :snipe    => "Question Freddie Snipe"
  :carpet   => "Search the carpet"
  :boots    => "Feel the boots"
  :blotter  => "Read the blotter"
  :portrait => "Uncover the portrait"
  :dog      => "Consider the dog"
  :butler   => "Ring for the butler"
}
