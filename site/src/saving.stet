// Keeps a tab's book in progress and shelf in step with the browser's storage.
//
// A slot whose save was refused stops hearing other tabs, and says little of text that it can't
// read. So these read the text for themselves, and use the slot only to write, since it puts
// damaged text aside before it replaces it.
import storage
import ./rules/commission { Commission }
import ./rules/draft { Draft }
import ./rules/library { ending_in, numbered }
import ./rules/memory { DraftMemory, ShelfMemory }
import ./rules/salvage { Loss, salvaged_draft, salvaged_shelf, sound_draft, sound_shelf }
import ./rules/shelf { Shelf }
import ./rules/solutions { Solution }

pub helper draft_store(commission: Commission, key: Str, slot: storage.slot<Draft>) {
  var memory = DraftMemory()

  // What this visit's latest damage cost, even if that text has been replaced since.
  pub var loss: Loss? = none

  pub live value = @memory.shown()
  pub live is_unsaved = @memory.unsaved is not none
  live other_tabs = storage.watch(key, on.outside_change: read_key())

  task open { read_key() }

  // Makes the change to the newest draft, and saves it if it can.
  pub fn change<R: Owned>(make_change: pure fn(edit Draft) -> R) -> R {
    read_key()
    var draft = copy @value
    outcome = make_change(edit draft)
    @memory.revise(draft)
    write_key()
    outcome
  }

  // Saves a change that the browser refused, unless another tab has overtaken it since.
  pub fn catch_up() {
    if not @is_unsaved { return }
    read_key()
    write_key()
  }

  fn read_key() {
    text = Storage.get(:local, key) else return @memory.take_in(Draft {}, :erased)
    if sound_draft(commission, text) is some(draft) { return @memory.take_in(draft, :sound) }
    salvage = salvaged_draft(commission, text, @memory.saved)
    @memory.take_in(salvage.remains, :damaged)
    @loss = salvage.loss
  }

  fn write_key() {
    draft = @memory.unsaved else return

    // A slot won't replace damaged text with the value that it last read, and the reader may have
    // turned back to just that. So the text is first mended, with what remains of it.
    if @memory.condition == :damaged { slot.set(@memory.saved) }
    slot.set(draft)
    if not slot.has_failed { @memory.mark_saved() }
  }
}

pub helper shelf_store(commission: Commission, key: Str, slot: storage.slot<Shelf>) {
  var memory = ShelfMemory()

  // What this visit's latest damage cost, even if that text has been replaced since.
  pub var loss: Loss? = none

  pub live value = @memory.shown()
  pub live is_unsaved = not @memory.unsaved.is_empty()
  live other_tabs = storage.watch(key, on.outside_change: read_keys())

  task open { read_keys() }

  // The book is in this tab alone until `catch_up` has saved it.
  pub fn add(verdict: Solution) { @memory.add(verdict) }

  // Saves the books that the newest list is missing, or that have no receipt.
  pub fn catch_up() {
    // Reading goes through all the browser's keys, which is too slow to do at every press.
    if not @memory.needs_saving() { return }
    read_keys()

    // What was read may show that another tab has saved those books already.
    if @memory.needs_saving() { write_keys() }
  }

  fn read_keys() {
    var listed = Shelf {}
    if Storage.get(:local, key) is some(text) {
      listed = sound_shelf(commission, text) else {
        salvage = salvaged_shelf(commission, text, @memory.listed)
        @loss = salvage.loss
        salvage.remains
      }
    }

    @memory.take_in(listed, Storage.keys(:local).filter_map(name => read_receipt(name)))
  }

  // The list goes first, and then the receipts. Reading them back shows which were accepted.
  fn write_keys() {
    slot.set(@value)
    if slot.has_failed { return }
    for verdict in copy @memory.unsaved { write_receipt(verdict) }
    read_keys()
  }

  // A receipt is just a key, such as "shelf/96", that ends with the book's number.
  fn write_receipt(verdict: Solution) {
    _ = Storage.set(:local, "{key}/{ending_in(commission, verdict).number}", "finished")
  }

  fn read_receipt(name: Str) -> Solution? {
    number = try name.strip_prefix("{key}/")
    numbered(commission, try number.to_int())?.verdict
  }
}
