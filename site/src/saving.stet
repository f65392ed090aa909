// Keeps a tab's book in progress and shelf in step with the browser's storage.
//
// A slot whose save was refused stops hearing other tabs, and says little of text that it can't
// read. So these read the text for themselves, and use the slot only to write, since it puts
// damaged text aside before it replaces it.
import storage
import ./rules/commission { Commission }
import ./rules/draft { Draft }
import ./rules/held { HeldDraft, HeldShelf }
import ./rules/library { ending_in, numbered }
import ./rules/salvage { Loss, salvaged_draft, salvaged_shelf, sound_draft, sound_shelf }
import ./rules/shelf { Shelf }
import ./rules/solutions { Solution }

pub helper kept_draft(commission: Commission, key: Str, slot: storage.slot<Draft>) {
  var held = HeldDraft()
  var is_damaged = false

  // What this visit's latest damage cost, even if that text has been replaced since.
  pub var loss: Loss? = none

  pub live value = @held.shown()
  pub live is_unsaved = @held.unsaved is not none
  live other_tabs = storage.watch(key, on.outside_change: look())

  task open { look() }

  fn look() {
    was_damaged = replace(edit @is_damaged, false)
    text = Storage.get(:local, key) else {
      @held.salvage(Draft {})
      @held.hear(Draft {})
      return
    }

    if sound_draft(commission, text) is some(draft) {
      // A tab that could read none of the damaged book saves an empty one just by turning a page.
      if was_damaged and draft.clues.is_empty() { @held.salvage(draft) }
      @held.hear(draft)
    } else {
      salvage = salvaged_draft(commission, text, @held.saved)
      @held.salvage(salvage.remains)
      @loss = salvage.loss
      @is_damaged = true
    }
  }

  // Makes the change to the newest draft, and saves it if it can.
  pub fn change<R: Owned>(make_change: pure fn(edit Draft) -> R) -> R {
    look()
    var draft = copy @value
    outcome = make_change(edit draft)
    @held.write(draft)

    // A slot skips a save of the value that it last read, even if that text has been damaged since.
    if @is_damaged { slot.set(@held.saved) }
    if @is_damaged or draft != @held.saved {
      slot.set(draft)
      if slot.has_failed { return outcome }
    }

    @held.hear(draft)
    outcome
  }

  pub fn save_again() {
    if @is_unsaved {
      change(_ => {})
    }
  }
}

pub helper kept_shelf(commission: Commission, key: Str, slot: storage.slot<Shelf>) {
  var held = HeldShelf()

  // What this visit's latest damage cost, even if that text has been replaced since.
  pub var loss: Loss? = none

  pub live value = @held.shown()
  pub live is_unsaved = not @held.unsaved.is_empty()
  live other_tabs = storage.watch(key, on.outside_change: look())

  task open { look() }

  fn look() {
    var listed = Shelf {}
    if Storage.get(:local, key) is some(text) {
      listed = sound_shelf(commission, text) else {
        salvage = salvaged_shelf(commission, text, @held.listed)
        @loss = salvage.loss
        salvage.remains
      }
    }

    @held.hear(listed, Storage.keys(:local).filter_map(name => read_receipt(name)))
  }

  // A receipt is just a key, such as "shelf/96", that ends with the book's number.
  fn save_receipt(verdict: Solution) {
    _ = Storage.set(:local, "{key}/{ending_in(commission, verdict).number}", "finished")
  }

  fn read_receipt(name: Str) -> Solution? {
    number = try name.strip_prefix("{key}/")
    numbered(commission, try number.to_int())?.verdict
  }

  // Adds this book to the newest shelf, along with any that the saved list is missing.
  pub fn save(finished: Solution?) {
    if finished is some(verdict) { @held.add(verdict) }
    if @held.needs_saving() { look() }
    if not @held.needs_saving() { return }
    slot.set(@value)
    if slot.has_failed { return }
    for verdict in copy @held.unsaved { save_receipt(verdict) }
    look()
  }
}
