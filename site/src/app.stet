import icons { Icon }
import router
import site
import widgets/toasts
import ./address
import ./art/people { CameoShape }
import ./desk { WithDrawer }
import ./rules/library { Book }
import ./rules/story { Story }
import ./views/bookcase { Bookcase }
import ./views/catalogue { Catalogue }
import ./views/facts { Facts }
import ./views/spread { Spread }
import ./views/warnings { AddressWarning, DamageWarnings, UnsavedWarning }
import ./words/closing
import ./words/commissions

const config = site.Config { base: "./" }

type Popup = facts | catalogue | bookcase

view Page() {
  var popup: Popup? = none

  // An address such as ?book=64 opens a finished book, and leaves the reader's own as it is.
  live request = address.request(router.query("commission"), router.query("book"))
  live commission = @request.commission

  <div class="light" id="top">
    <CameoShape/>
    <UnsavedWarning/>
    <header class="masthead">
      <h1>"You Supply the Clues"</h1>
      if @commission != :original {
        <title>"{commissions.full_name(@commission)} · You Supply the Clues"</title>
        <p class="commission">{commissions.full_name(@commission)}</p>
      }
      <div class="tools">
        <button class="ghost" on.click={@popup = :facts}>
          <Icon name={icons.users}/>"The facts"
        </button>
        <button class="ghost" on.click={@popup = :catalogue}>
          <Icon name={icons.scroll_text}/>"Commissions"
        </button>
        <button class="ghost" on.click={@popup = :bookcase}>
          <Icon name={icons.library}/>"Your shelf"
        </button>
      </div>
    </header>
    <DamageWarnings/>
    if @request.unknown is some(unknown) { <AddressWarning unknown={unknown}/> }
    if @request.borrowed is some(book) {
      <Reading key={(book.commission, book.number)} book={book}/>
    } else {
      <WithDrawer commission={@commission}>
        view children(own) {
          <Spread
            story={own.story}
            page_number={own.page_number}
            own={own}
            on.turn={own.turn_to(value)}
          />
        }
      </WithDrawer>
    }
    match @popup {
      some(:facts) => <Facts commission={@commission} on.close={@popup = none}/>
      some(:catalogue) => <Catalogue current={@commission} on.close={@popup = none}/>
      some(:bookcase) => <Bookcase written={desk.written} on.close={@popup = none}/>
      none => {}
    }
    <toasts.ToastList/>
  </div>
}

view Reading(book: Book) {
  var page_number = 0

  fn turn_to(page: Int) {
    @page_number = page
    desk.count_press()
  }

  <p class="notice">
    "You’re reading " <cite>{closing.title(book.clues)}</cite> ". "
    <a href={address.of_own_book(book.commission)}>"Go to your own book"</a>
  </p>
  <Spread
    story={Story.replay(book.commission, book.clues)}
    page_number={@page_number}
    own={none}
    on.turn={turn_to(value)}
  />
}
