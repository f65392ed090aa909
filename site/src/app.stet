import icons { Icon }
import router
import site
import widgets/toasts
import ./address
import ./art/people { CameoShape }
import ./desk { WithDrawer, drawer }
import ./rules/commission { Commission }
import ./rules/library { Book }
import ./rules/salvage { readable_clues, readable_verdicts }
import ./rules/story { Story }
import ./views/bookcase { Bookcase }
import ./views/catalogue { Catalogue }
import ./views/facts { Facts }
import ./views/spread { Spread }
import ./views/unsaved { UnsavedWarning }
import ./words/closing
import ./words/commissions

const config = site.Config { base: "./" }

type Popup = facts | catalogue | bookcase

view Page() {
  var popup: Popup? = none

  // An address such as ?book=64 opens a finished book, and leaves the reader's own as it is.
  live request = address.request(router.query("commission"), router.query("book"))
  live commission = @request.commission

  <div class="light" id="top">
    <CameoShape/>
    <UnsavedWarning/>
    <header class="masthead">
      <h1>"You Supply the Clues"</h1>
      if @commission != :original {
        <title>"{commissions.full_name(@commission)} · You Supply the Clues"</title>
        <p class="commission">{commissions.full_name(@commission)}</p>
      }
      <div class="tools">
        <button class="ghost" on.click={@popup = :facts}>
          <Icon name={icons.users}/>"The facts"
        </button>
        <button class="ghost" on.click={@popup = :catalogue}>
          <Icon name={icons.scroll_text}/>"Commissions"
        </button>
        <button class="ghost" on.click={@popup = :bookcase}>
          <Icon name={icons.library}/>"Your shelf"
        </button>
      </div>
    </header>
    for each_commission in Commission.all {
      <WithDrawer commission={each_commission}>
        view children(saved) {
          <DamageWarnings commission={each_commission} saved={saved}/>
        }
      </WithDrawer>
    }
    match @request.unknown {
      some(:book) => <p class="notice" role="alert">
        "There’s no book with that number, so here is your own."
      </p>
      some(:commission) => <p class="notice" role="alert">
        "There’s no commission with that number, so here is your own book for the original case."
      </p>
      none => {}
    }
    if @request.borrowed is some(book) {
      <Reading key={(book.commission, book.number)} book={book}/>
    } else {
      <WithDrawer commission={@commission}>
        view children(own) {
          <Spread
            story={own.story}
            page_number={own.page_number}
            own={own}
            on.turn={own.turn_to(value)}
          />
        }
      </WithDrawer>
    }
    match @popup {
      some(:facts) => <Facts commission={@commission} on.close={@popup = none}/>
      some(:catalogue) => <Catalogue current={@commission} on.close={@popup = none}/>
      some(:bookcase) => <Bookcase written={desk.written} on.close={@popup = none}/>
      none => {}
    }
    <toasts.ToastList/>
  </div>
}

view DamageWarnings(commission: Commission, saved: drawer) {
  if saved.damaged_shelf is some(text) {
    <p class="notice damage" role="alert">
      "{commissions.full_name(commission)}. "
      if readable_verdicts(commission, text).is_empty() {
        "Your saved shelf couldn’t be read."
      } else {
        "Part of your saved shelf couldn’t be read. The rest has been kept."
      }
    </p>
  }
  if saved.damaged_draft is some(text) {
    <p class="notice damage" role="alert">
      "{commissions.full_name(commission)}. "
      if readable_clues(commission, text).is_empty() {
        "Your book in progress couldn’t be read."
      } else {
        "Part of your book in progress couldn’t be read. It’s kept up to that point."
      }
    </p>
  }
}

view Reading(book: Book) {
  var page_number = 0

  fn turn_to(page: Int) {
    @page_number = page
    desk.save_again()
  }

  <p class="notice">
    "You’re reading " <cite>{closing.title(book.clues)}</cite> ". "
    <a href={address.of_own_book(book.commission)}>"Go to your own book"</a>
  </p>
  <Spread
    story={Story.replay(book.commission, book.clues)}
    page_number={@page_number}
    own={none}
    on.turn={turn_to(value)}
  />
}
