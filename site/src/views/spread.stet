// A book that's open at one page, with the board beside it.
import ../art/room { Room }
import ../rules/clues { Clue, Inquiry }
import ../rules/draft { page_of }
import ../rules/story { Story }
import ./board { Board }
import ./chapter { Prologue, UnwrittenChapter, WrittenChapter }
import ./contents { Contents }
import ./ending { Ending }
import ./pointer { pointer_over }

// `banner` goes at the top of every page, and `afterword` under the summation. Only the reader's
// own book has clues to choose and chapters to rewrite.
pub view Spread(
  story: Story,
  page_number: Int,
  is_own: Bool,
  banner: view(),
  afterword: view(),
  on.turn: Int,
  on.choose: Clue,
  on.rewrite: Int,
) {
  live page = page_of(story, page_number)
  live pointer = pointer_over(story, page_number)

  // The clues that have been found by the end of this page.
  live known = story.clues[..page_number.clamp(0, story.clues.size)].list()

  live inquiry: Inquiry? = match @page {
    :written(chapter) => story.clues[chapter - 1].inquiry
    :unwritten(_) => story.next_inquiry()
    :prologue | :summation => none
  }

  <main class="spread">
    <div class="book">
      <Contents story={story} page={@page} on.turn={on.turn(value)}/>
      <article class="leaf">
        banner()
        if @page != :summation { <Room clues={@known} inquiry={@inquiry}/> }
        match @page {
          :prologue => <Prologue
            commission={story.commission}
            is_own={is_own}
            on.next={on.turn(1)}
          />
          :unwritten(_) => <UnwrittenChapter
            key={story.clues.size}
            story={story}
            on.consider={@pointer.consider(value)}
            on.choose={on.choose(value)}
          />
          :written(chapter) => <WrittenChapter
            key={chapter}
            commission={story.commission}
            clues={@known}
            is_own={is_own}
            on.next={on.turn(chapter + 1)}
            on.rewrite={on.rewrite(chapter)}
          />
          :summation => {
            <Ending story={story} on.follow={@pointer.follow(value)}/>
            afterword()
          }
        }
      </article>
    </div>
    <div class="easel">
      <Board
        commission={story.commission}
        clues={@pointer.argument else @known}
        shows_strokes={@pointer.argument is not none or @page is :written(_)}
        preview={@pointer.preview}
      />
    </div>
  </main>
}
