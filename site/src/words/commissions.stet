// What each commission is called, and why it rules out what it does.
import ../rules/commission { Commission }
import ../rules/solutions { Guest, Method, Motive, Solution }
import ./cast

pub table title(commission: Commission) -> Str {
  :original => "The Original Case"
  :first    => "A Clear Conscience"
  :second   => "No Hard Feelings"
  :third    => "Nothing to Fear"
  :fourth   => "A Tight Fit"
  :fifth    => "The Silent Bugle"
  :sixth    => "The One That Got Away"
  :seventh  => "Without a Bang"
  :eighth   => "No Love Lost"
}

pub fn full_name(commission: Commission) -> Text {
  if commission == :original { return title(commission) }
  "Commission {Int(commission)}: {title(commission)}"
}

// `subject` is what's ruled out, as it's written in the middle of a sentence.
pub data Ruling { key subject: Text, denial: Text, reason: Text }

pub fn rulings(commission: Commission) -> List<Ruling> {
  var found = List<Ruling>()
  if commission.guest is some(guest) { found.push(guest_ruling(guest)) }
  if commission.method is some(method) { found.push(method_ruling(method)) }
  if commission.motive is some(motive) { found.push(motive_ruling(motive)) }
  found
}

// The first of the commission's rulings that the solution goes against.
pub fn ruling_against(commission: Commission, solution: Solution) -> Ruling? {
  if commission.guest == solution.culprit { return guest_ruling(solution.culprit) }
  if commission.method == solution.method { return method_ruling(solution.method) }
  if commission.motive == solution.motive { return motive_ruling(solution.motive) }
  none
}

// A reason has to agree with The facts, and with every clue that the reader might yet choose. So it
// doesn't say where a guest was, how the water tasted, or whether anything was opened.

fn guest_ruling(guest: Guest) -> Ruling {
  reason = match guest {
    :heron => "Her maid has watched her every minute since tea, in hope of a scandal, and is bitterly disappointed."
    :coot => "He cannot begin any operation without sounding his bugle, and the bugle is away being mended."
    :teal =>
      "He hiccups for a week if he breaks a commandment, and he has not hiccuped since Easter."
    :bittern =>
      "Every plan that she has made this year has ended in an explosion, and nothing has exploded."
    :plover => "She was sewn into a gown in which she could neither walk nor bend, and was not out of it by dawn."
    :snipe =>
      "He drops whatever he is carrying within five paces, and nobody has trodden on any crystal."
  }

  Ruling { subject: cast.name(guest), denial: "It was not {cast.name(guest)}.", reason }
}

fn method_ruling(method: Method) -> Ruling {
  reason = match method {
    :ice_double => "Only one man in the county can carve ice, and his swans all come out as ducks."
    :ice_key => "The lock takes the butler both hands, and would snap any key that was made of ice."
    :fishing_rod => "The only rod that was long enough was carried off in June by a pike."
    :otter => "The county’s one trained otter is in Torquay, where it has a season on the pier."
    :aquarium | :diving_suit => panic("no commission rules that out")
  }

  subject = cast.the_method(method)
  Ruling { subject, denial: "It was not {subject}.", reason }
}

fn motive_ruling(motive: Motive) -> Ruling {
  reason = match motive {
    :love =>
      "A palmist told each guest that a stolen gift would end a romance, and they all believed her."
    :revenge => "Anybody who wanted to hurt the Admiral would have left him the pieces."
    :fear => "All the guests knew that the valuer, however closely he looks, has not noticed anything since 1911."
    :money => panic("no commission rules that out")
  }

  Ruling { subject: motive.name, denial: "It was not for {motive.name}.", reason }
}
