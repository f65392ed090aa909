// The offer, or the step of the summation, that the reader is pointing at or has the focus on.
import ../rules/clues { Clue }
import ../rules/draft { page_of }
import ../rules/story { Story }

pub helper pointer_over(story: Story, page_number: Int) {
  var considered: Clue? = none
  var followed: List<Clue>? = none

  live page = page_of(story, page_number)

  // The clue that the reader is thinking of choosing.
  pub live preview = if @page is :unwritten(_) { @considered } else { none }

  // The summation's clues, as far as the step that the reader is on.
  pub live argument = if @page == :summation { @followed } else { none }

  pub fn consider(clue: Clue?) { @considered = clue }

  pub fn follow(take clues: List<Clue>?) { @followed = clues }

  // A card or a step that's removed never hears the pointer leave, whichever tab turned the page.
  task let_go {
    restart on story.clues, page_number

    @considered = none
    @followed = none
  }
}
