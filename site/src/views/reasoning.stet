// How each inquiry would divide the solutions, which is why the detective chose the one she did.
import ../rules/clues { Inquiry, survivors }
import ../rules/detective { worst_case }
import ../rules/story { Story }
import ../words/inquiries { errand }
import ./parts { Folder }

pub view Reasoning(story: Story, on.close) {
  standing = story.standing
  chosen = story.next_inquiry()
  ranked = Inquiry.all.sorted_by(inquiry => (worst_case(inquiry, standing), inquiry != chosen))

  <Folder title="The Inspector’s Notebook" on.close={on.close()}>
    <p>
      "Each bar shows how an inquiry’s results would divide the {standing.size} solutions. She "
      "expects you to pick the largest share, so she makes the inquiry whose largest is smallest. "
      "In a tie, she takes the one that would leave fewest on average."
    </p>
    <ol>
      for inquiry in ranked {
        counts = inquiry.results().map(clue => survivors(clue, standing)).filter(count => count > 0)
        <li class.chosen={inquiry == chosen} data-inquiry={inquiry.name}>
          <span class="errand">{errand(inquiry)}</span>
          <span class="bar">
            for at, count in counts.sorted().reversed() key at {
              <span class="share" style.flex-grow={count}>"{count}"</span>
            }
          </span>
        </li>
      }
    </ol>
  </Folder>
}
