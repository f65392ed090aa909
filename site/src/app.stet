import icons { Icon }
import router
import site
import widgets/toasts
import ./address
import ./art/people { CameoShape }
import ./desk { WithDrawer }
import ./views/bookcase { Bookcase }
import ./views/catalogue { Catalogue }
import ./views/facts { Facts }
import ./views/reading { Reading }
import ./views/warnings { AddressWarning, DamageWarnings, UnsavedWarning }
import ./views/writing { Writing }
import ./words/commissions

const config = site.Config { base: "./" }

type Popup = facts | catalogue | bookcase

view Page() {
  var popup: Popup? = none

  // An address such as ?book=64 opens a finished book, and leaves the reader's own as it is.
  live request = address.request(router.query("commission"), router.query("book"))
  live commission = @request.commission

  <div class="light" id="top">
    <CameoShape/>
    <UnsavedWarning/>
    <header class="masthead">
      <h1>"You Supply the Clues"</h1>
      if @commission != :original {
        <title>"{commissions.full_name(@commission)} · You Supply the Clues"</title>
        <p class="commission">{commissions.full_name(@commission)}</p>
      }
      <div class="tools">
        <button class="ghost" on.click={@popup = :facts}>
          <Icon name={icons.users}/>"The facts"
        </button>
        <button class="ghost" on.click={@popup = :catalogue}>
          <Icon name={icons.scroll_text}/>"Commissions"
        </button>
        <button class="ghost" on.click={@popup = :bookcase}>
          <Icon name={icons.library}/>"Your shelf"
        </button>
      </div>
    </header>
    <DamageWarnings/>
    if @request.unknown is some(unknown) { <AddressWarning unknown={unknown}/> }
    if @request.borrowed is some(book) {
      <Reading key={(book.commission, book.number)} book={book}/>
    } else {
      <WithDrawer commission={@commission}>
        view children(own) { <Writing own={own}/> }
      </WithDrawer>
    }
    match @popup {
      some(:facts) => <Facts commission={@commission} on.close={@popup = none}/>
      some(:catalogue) => <Catalogue current={@commission} on.close={@popup = none}/>
      some(:bookcase) => <Bookcase written={desk.written} on.close={@popup = none}/>
      none => {}
    }
    <toasts.ToastList/>
  </div>
}
