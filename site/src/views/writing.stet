// The reader's own book, in which they choose the clues.
import router
import ../address
import ../desk { drawer }
import ../rules/clues { Clue }
import ../rules/commission { Commission }
import ../rules/library { ending_in }
import ./focus { show_outcome, show_page }
import ./letter { Letter }
import ./spread { Spread }
import ./undo { UndoOffer }

pub view Writing(own: drawer) {
  fn turn_to(page: Int) {
    own.turn_to(page)
    show_page()
  }

  fn choose(clue: Clue) {
    own.choose(clue)
    show_outcome()
  }

  fn rewrite_from(chapter: Int, offers_undo: Bool) {
    own.rewrite_from(chapter, offers_undo)
    show_page()
  }

  fn undo() {
    own.undo()
    show_page()
  }

  <Spread
    story={own.story}
    page_number={own.page_number}
    is_own={true}
    on.turn={turn_to(value)}
    on.choose={choose(value)}
    on.rewrite={rewrite_from(value, offers_undo: true)}
  >
    view banner() {
      if own.undoable is some(rewrite) { <UndoOffer rewrite={rewrite} on.undo={undo()}/> }
    }
    view afterword() {
      if own.story.verdict() is some(verdict) {
        <Letter
          book={ending_in(own.story.commission, verdict)}
          written={desk.written}
          on.rewrite={rewrite_from(value, offers_undo: false)}
          on.open={open(value)}
        />
      }
    }
  </Spread>
}

fn open(commission: Commission) {
  router.push(address.of_own_book(commission))
  show_page()
}
