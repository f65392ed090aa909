import icons { Icon }
import router
import site
import widgets/toasts
import ./art/people { CameoShape }
import ./desk
import ./rules/library { Book, numbered }
import ./rules/salvage { readable_clues, readable_verdicts }
import ./rules/story { Story }
import ./views/bookcase { Bookcase }
import ./views/facts { Facts }
import ./views/spread { Spread }
import ./words/closing

const config = site.Config { base: "./" }

type Popup = facts | bookcase

view Page() {
  var popup: Popup? = none

  // An address such as ?book=64 opens a finished book, and leaves the reader's own as it is.
  live requested = router.query("book")
  live borrowed = if @requested?.to_int() is some(number) {
    numbered(:original, number)
  } else {
    none
  }

  <div class="light" id="top">
    <CameoShape/>
    <header class="masthead">
      <h1>"You Supply the Clues"</h1>
      <div class="tools">
        <button class="ghost" on.click={@popup = :facts}>
          <Icon name={icons.users}/>"The facts"
        </button>
        <button class="ghost" on.click={@popup = :bookcase}>
          <Icon name={icons.library}/>"Your shelf"
        </button>
      </div>
    </header>
    <DamageWarnings/>
    if @borrowed is some(book) {
      <Reading key={book.number} book={book}/>
    } else {
      if @requested is not none {
        <p class="notice" role="alert">"There’s no book with that number, so here is your own."</p>
      }
      <Spread
        story={desk.story}
        page_number={desk.page_number}
        is_own={true}
        on.turn={desk.turn_to(value)}
      />
    }
    match @popup {
      some(:facts) => <Facts on.close={@popup = none}/>
      some(:bookcase) => <Bookcase shelf={desk.shelf} on.close={@popup = none}/>
      none => {}
    }
    <toasts.ToastList/>
  </div>
}

view DamageWarnings() {
  if desk.damaged_shelf is some(text) {
    <p class="notice damage" role="alert">
      if readable_verdicts(text).is_empty() {
        "Your saved shelf couldn’t be read."
      } else {
        "Part of your saved shelf couldn’t be read. The rest has been kept."
      }
    </p>
  }
  if desk.damaged_draft is some(text) {
    <p class="notice damage" role="alert">
      if readable_clues(text).is_empty() {
        "Your book in progress couldn’t be read."
      } else {
        "Part of your book in progress couldn’t be read. It’s kept up to that point."
      }
    </p>
  }
}

view Reading(book: Book) {
  var page_number = 0

  <p class="notice">
    "You’re reading " <cite>{closing.title(book.clues)}</cite> ". "
    <a href="?">"Go to your own book"</a>
  </p>
  <Spread
    story={Story.replay(:original, book.clues)}
    page_number={@page_number}
    is_own={false}
    on.turn={@page_number = value}
  />
}
