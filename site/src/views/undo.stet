// The offer to take back a rewrite. It comes just before the page's title, where the focus goes.
import icons { Icon }
import ../rules/draft { Rewrite }

pub view UndoOffer(rewrite: Rewrite, on.undo) {
  lost = rewrite.earlier.clues.size - rewrite.clues_left.size

  <div class="undo">
    <span id="undo-what" role="status">
      "You rubbed out {lost.with_noun("chapter", "chapters")}."
    </span>
    <button aria-describedby="undo-what" on.click={on.undo()}>
      <Icon name={icons.undo_2}/>"Undo"
    </button>
  </div>
}
