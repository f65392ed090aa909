// The book's thumb index, which shows how many solutions were left at the end of each chapter.
import icons { Icon }
import ../rules/clues { left_by }
import ../rules/draft { Page, page_of }
import ../rules/story { Story }
import ../words/phrases { chapter_name }

pub view Contents(story: Story, page: Page, on.turn: Int) {
  written = story.clues.size
  last_chapter = story.commission.last_chapter

  <nav aria-label="Contents">
    <Tab label="Prologue" is_current={page == :prologue} on.click={on.turn(0)}>
      <small>"Start"</small>
      <b>"{left_by(story.commission, []).size}"</b>
    </Tab>
    for chapter in 1..=Int(last_chapter) {
      exists =
        page_of(story, chapter) is :written(number) | :unwritten(number) and number == chapter
      <Tab
        label={chapter_name(chapter)}
        is_current={exists and page == page_of(story, chapter)}
        disabled={not exists}
        on.click={on.turn(chapter)}
      >
        <small>"Ch. {chapter}"</small>
        if chapter <= written {
          <b>"{left_by(story.commission, story.clues[..chapter]).size}"</b>
        } else if chapter == last_chapter {
          <span><Icon name={icons.star}/></span>
        } else {
          <span>
            if exists { "?" } else { "·" }
          </span>
        }
      </Tab>
    }
    <Tab
      label="Summation"
      is_current={page == :summation}
      disabled={not story.is_closed()}
      on.click={on.turn(written + 1)}
    >
      <small>"End"</small>
      <span><Icon name={icons.search}/></span>
    </Tab>
  </nav>
}

view Tab(label: Str, is_current: Bool, children: view(), ...button) {
  <button class="plain" aria-label={label} aria-current={if is_current { "page" }} ...>
    children()
  </button>
}
