// Pieces that every page of the book has.
import icons { Icon }

// The focus comes here when a page is turned.
pub view PageTitle(kicker: Str, title: Str) {
  <hgroup>
    <p class="kicker">{kicker}</p>
    <h2 id="page-title" tabindex="-1">{title}</h2>
  </hgroup>
}

// The second half of a double click would land on the next page, so only the first half counts.
pub view NextButton(label: Str, on.press) {
  <button class="primary" on.click={if event.click_count <= 1 { on.press() }}>
    {label}
    <Icon name={icons.arrow_right}/>
  </button>
}
