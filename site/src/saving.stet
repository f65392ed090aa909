// Keeps a tab's book in progress and shelf in step with the browser's storage.
import json { Json }
import storage
import ./rules/commission { Commission }
import ./rules/draft { Draft }
import ./rules/library { ending_in, numbered }
import ./rules/memory { DraftMemory, ShelfMemory }
import ./rules/salvage { Loss, salvaged_draft, salvaged_shelf, sound_draft, sound_shelf }
import ./rules/shelf { Shelf }
import ./rules/solutions { Solution }

const draft_key = "draft"
const shelf_key = "shelf"

// With keys of its own, a commission is out of reach of another's saves and of another's damage.
fn key_in(commission: Commission, key: Str) -> Text {
  claim if commission == :original { result == key }

  if commission == :original { key } else { "commission-{Int(commission)}/{key}" }
}

// The build records a slot's key, and refuses a change to it, only where the call gives a constant.
// The slot in `stored_key` can't, so these two calls are here for the build to find. They never
// run.
helper recorded_keys() {
  live draft = storage.slot(draft_key, Draft {})
  live shelf = storage.slot(shelf_key, Shelf {})
}

// One key of the browser's storage.
//
// A slot whose save was refused stops hearing other tabs, and says little of text that it can't
// read. So this watches and reads the key for itself. It writes through the slot, which first puts
// aside any text that `read_sound` refuses.
helper stored_key<T: Json + Copy + Owned>(
  key: Str,
  empty: T,
  read_sound: fn(Str) -> T?,
  on.outside_change,
) {
  live slot = storage.slot(key, empty, from_text: read_sound, shows_notice: false)
  live other_tabs = storage.watch(key, on.outside_change: on.outside_change())

  pub fn text() -> Text? { Storage.get(:local, key) }

  // Returns false if the browser refuses.
  pub fn write(value: T) -> Bool {
    @slot.set(value)
    not @slot.has_failed
  }
}

pub helper draft_store(commission: Commission) {
  var memory = DraftMemory()

  // What this visit's latest damage cost, even if that text has been replaced since.
  pub var loss: Loss? = none

  pub live value = @memory.shown()
  pub live is_unsaved = @memory.unsaved is not none

  live stored = stored_key(
    key_in(commission, draft_key),
    Draft {},
    text => sound_draft(commission, text),
    on.outside_change: read_key(),
  )

  task open { read_key() }

  // Makes the change to the newest draft, and saves it if it can.
  pub fn change<R: Owned>(make_change: pure fn(edit Draft) -> R) -> R {
    read_key()
    var draft = copy @value
    outcome = make_change(edit draft)
    @memory.revise(draft)
    write_key()
    outcome
  }

  // Saves a change that the browser refused, unless another tab has overtaken it since.
  pub fn catch_up() {
    if not @is_unsaved { return }
    read_key()
    write_key()
  }

  fn read_key() {
    text = @stored.text() else return @memory.take_in(Draft {}, :erased)
    if sound_draft(commission, text) is some(draft) { return @memory.take_in(draft, :sound) }
    salvage = salvaged_draft(commission, text, @memory.saved)
    @memory.take_in(salvage.remains, :damaged)
    @loss = salvage.loss
  }

  fn write_key() {
    draft = @memory.unsaved else return

    // A slot won't replace damaged text with the value that it last read, and the reader may have
    // turned back to just that. So the text is first mended, with what remains of it.
    if @memory.condition == :damaged { _ = @stored.write(@memory.saved) }
    if @stored.write(draft) { @memory.mark_saved() }
  }
}

pub helper shelf_store(commission: Commission) {
  var memory = ShelfMemory()

  // What this visit's latest damage cost, even if that text has been replaced since.
  pub var loss: Loss? = none

  pub live value = @memory.shown()
  pub live is_unsaved = not @memory.unsaved.is_empty()
  live key = key_in(commission, shelf_key)

  live stored = stored_key(
    @key,
    Shelf {},
    text => sound_shelf(commission, text),
    on.outside_change: read_keys(),
  )

  task open { read_keys() }

  // The book is in this tab alone until `catch_up` has saved it.
  pub fn add(verdict: Solution) { @memory.add(verdict) }

  // Saves the books that the newest list is missing, or that have no receipt.
  pub fn catch_up() {
    // Reading goes through all the browser's keys, which is too slow to do at every press.
    if not @memory.needs_saving() { return }
    read_keys()

    // What was read may show that another tab has saved those books already.
    if @memory.needs_saving() { write_keys() }
  }

  fn read_keys() {
    var listed = Shelf {}
    if @stored.text() is some(text) {
      listed = sound_shelf(commission, text) else {
        salvage = salvaged_shelf(commission, text, @memory.listed)
        @loss = salvage.loss
        salvage.remains
      }
    }

    @memory.take_in(listed, Storage.keys(:local).filter_map(name => read_receipt(name)))
  }

  // The list goes first, and then the receipts. Reading them back shows which were accepted.
  fn write_keys() {
    if not @stored.write(@value) { return }
    for verdict in copy @memory.unsaved { write_receipt(verdict) }
    read_keys()
  }

  // A receipt is just a key, such as "shelf/96", that ends with the book's number.
  fn write_receipt(verdict: Solution) {
    _ = Storage.set(:local, "{@key}/{ending_in(commission, verdict).number}", "finished")
  }

  fn read_receipt(name: Str) -> Solution? {
    number = try name.strip_prefix("{@key}/")
    numbered(commission, try number.to_int())?.verdict
  }
}
