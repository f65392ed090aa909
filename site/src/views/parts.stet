// Small pieces that several views share.
import icons { Icon }
import widgets/dialog
import ./warnings { UnsavedWarning }

// The focus comes here when a page is turned.
pub view PageTitle(kicker: Str, title: Str) {
  <hgroup>
    <p class="kicker">{kicker}</p>
    <h2 id="page-title" tabindex="-1">{title}</h2>
  </hgroup>
}

pub view NextButton(label: Str, on.press) {
  <button class="primary" on.click={on.press()}>
    {label}
    <Icon name={icons.arrow_right}/>
  </button>
}

// A dialog that's laid over the book. It hides the page's warning, so it has its own.
pub view Folder(title: Str, children: view(), on.close) {
  <dialog.Dialog class="folder" aria-label={title} on.close={on.close()}>
    <header>
      <h2>{title}</h2>
      <button class="ghost icon" aria-label="Close" on.click={on.close()}>
        <Icon name={icons.x}/>
      </button>
    </header>
    <UnsavedWarning/>
    children()
  </dialog.Dialog>
}
