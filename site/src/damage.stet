// Notices when saved text has been damaged from outside.
import storage

// A slot says only that it can't read its text, and only once it has heard of it.
pub helper damage_to(key: Str, is_sound: fn(Str) -> Bool) {
  var saved = Storage.get(:local, key)
  live other_tabs = storage.watch(key, on.outside_change: look_again())

  // What's saved now, if it's damaged.
  pub live text: Text? = if @saved is some(saved) and not is_sound(saved) { saved } else { none }

  var replaced: Text? = none

  // The latest damaged text of this visit, even if it has been replaced since.
  pub live latest: Text? = if @text is none { @replaced } else { @text }

  pub fn look_again() {
    @replaced = @latest
    @saved = Storage.get(:local, key)
  }
}
