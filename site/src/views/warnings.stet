// What the page says when something has gone wrong.
import ../address { Unknown }
import ../desk { WithDrawer }
import ../rules/commission { Commission }
import ../rules/salvage { Loss }
import ../words/commissions

// Something exists only in this tab. This can't be dismissed.
pub view UnsavedWarning() {
  if desk.has_unsaved {
    <p class="unsaved" role="alert">
      <strong>"Your changes couldn't be saved on this device."</strong>
      " Keep this tab open. Each turn of a page tries again."
    </p>
  }
}

// Every commission's, whichever is open.
pub view DamageWarnings() {
  for commission in Commission.all {
    <WithDrawer commission={commission}>
      view children(own) {
        <DamageWarning commission={commission} damaged={:shelf} loss={own.shelf_loss}/>
        <DamageWarning commission={commission} damaged={:draft} loss={own.draft_loss}/>
      }
    </WithDrawer>
  }
}

type Damaged = shelf | draft

view DamageWarning(commission: Commission, damaged: Damaged, loss: Loss?) {
  if loss is some(extent) {
    <p class="notice damage" role="alert">
      "{commissions.full_name(commission)}. "
      {damage_words(damaged, extent)}
    </p>
  }
}

table damage_words(damaged: Damaged, loss: Loss) -> Str {
  :shelf | :part  => "Part of your saved shelf couldn’t be read. The rest has been kept."
  :shelf | :whole => "Your saved shelf couldn’t be read."
  :draft | :part  => "Part of your book in progress couldn’t be read. It’s kept up to that point."
  :draft | :whole => "Your book in progress couldn’t be read."
}

pub view AddressWarning(unknown: Unknown) {
  <p class="notice" role="alert">{address_words(unknown)}</p>
}

table address_words(unknown: Unknown) -> Str {
  :book       => "There’s no book with that number, so here is your own."
  :commission => "There’s no commission with that number, so here is your own book for the original case."
}
