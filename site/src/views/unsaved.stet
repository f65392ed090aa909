// The warning that something exists only in this tab. It can't be dismissed.
import ../desk

pub view UnsavedWarning() {
  if desk.has_unsaved {
    <p class="unsaved" role="alert">
      <strong>"Your changes couldn't be saved on this device."</strong>
      " Keep this tab open. Each turn of a page tries again."
    </p>
  }
}
