// What each commission is called.
import ../rules/commission { Commission }

pub table title(commission: Commission) -> Str {
  :original => "The Original Case"
  :first    => "A Clear Conscience"
  :second   => "No Hard Feelings"
  :third    => "Nothing to Fear"
  :fourth   => "A Tight Fit"
  :fifth    => "The Silent Bugle"
  :sixth    => "The One That Got Away"
  :seventh  => "Without a Bang"
  :eighth   => "No Love Lost"
}

pub fn full_name(commission: Commission) -> Text {
  if commission == :original { return title(commission) }
  "Commission {Int(commission)}: {title(commission)}"
}
