// The open book, with the board beside it.
import router
import ../address
import ../art/room { Room }
import ../desk { drawer }
import ../rules/clues { Clue, Inquiry }
import ../rules/commission { Commission }
import ../rules/draft { page_of }
import ../rules/library { ending_in }
import ../rules/story { Story }
import ./board { Board }
import ./chapter { Prologue, UnwrittenChapter, WrittenChapter }
import ./contents { Contents }
import ./ending { Ending }
import ./letter { Letter }
import ./undo { UndoOffer }

// Only the reader's own book can be rewritten. `own` is where it's kept, and is none for a lent
// one.
pub view Spread(story: Story, page_number: Int, own: drawer?, on.turn: Int) {
  var considered: Clue? = none
  var followed: List<Clue>? = none

  live is_own = own is not none
  live page = page_of(story, page_number)

  // The clues that have been found by the end of this page.
  live known = story.clues[..page_number.clamp(0, story.clues.size)].list()

  live inquiry: Inquiry? = match @page {
    :written(chapter) => story.clues[chapter - 1].inquiry
    :unwritten(_) => story.next_inquiry()
    :prologue | :summation => none
  }

  live preview = if @page is :unwritten(_) { @considered } else { none }
  live argument = if @page == :summation { @followed } else { none }

  // A card or a step that's removed never hears the pointer leave, whichever tab turned the page.
  task let_go {
    restart on story.clues, page_number

    @considered = none
    @followed = none
  }

  fn turn_to(number: Int) {
    on.turn(number)
    show_page()
  }

  fn choose(clue: Clue) {
    own?.choose(clue)
    Window.focus("outcome")
  }

  fn rewrite_from(chapter: Int, offers_undo: Bool) {
    own?.rewrite_from(chapter, offers_undo)
    show_page()
  }

  fn undo() {
    own?.undo()
    show_page()
  }

  <main class="spread">
    <div class="book">
      <Contents story={story} page={@page} on.turn={turn_to(value)}/>
      <article class="leaf">
        if own?.undoable is some(rewrite) {
          <UndoOffer rewrite={rewrite} on.undo={undo()}/>
        }
        if @page != :summation { <Room clues={@known} inquiry={@inquiry}/> }
        match @page {
          :prologue => <Prologue
            commission={story.commission}
            is_own={@is_own}
            on.next={turn_to(1)}
          />
          :unwritten(_) => <UnwrittenChapter
            key={story.clues.size}
            story={story}
            on.consider={@considered = value}
            on.choose={choose(value)}
          />
          :written(chapter) => <WrittenChapter
            key={chapter}
            commission={story.commission}
            clues={@known}
            is_own={@is_own}
            on.next={turn_to(chapter + 1)}
            on.rewrite={rewrite_from(chapter, offers_undo: true)}
          />
          :summation => {
            <Ending story={story} on.follow={@followed = value}/>
            if not @is_own {
              <footer class="page-foot">
                <a class="button primary" href={address.of_own_book(story.commission)}>
                  "Now you supply the clues"
                </a>
              </footer>
            } else if story.verdict() is some(verdict) {
              <Letter
                book={ending_in(story.commission, verdict)}
                written={desk.written}
                on.rewrite={rewrite_from(value, offers_undo: false)}
                on.open={open(value)}
              />
            }
          }
        }
      </article>
    </div>
    <div class="easel">
      <Board
        commission={story.commission}
        clues={@argument else @known}
        shows_strokes={@argument is not none or @page is :written(_)}
        preview={@preview}
      />
    </div>
  </main>
}

fn open(commission: Commission) {
  router.push(address.of_own_book(commission))
  show_page()
}

fn show_page() {
  Window.focus("page-title")
  Window.scroll_to("top")
}
