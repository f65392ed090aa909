// Where the focus goes after a press.

pub fn show_page() {
  Window.focus("page-title")
  Window.scroll_to("top")
}

// What the Inspector found, in the chapter that has just been written.
pub fn show_outcome() { Window.focus("outcome") }
