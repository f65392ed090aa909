// The summation. Every fact in it is quoted from a chapter, or from the facts of the case.
import ../art/lineup { Lineup }
import ../rules/clues { Clue, left_by }
import ../rules/solutions { Solution }
import ../rules/story { Story }
import ../rules/summation { calls_cleared, sum_up }
import ../rules/tally { ruled_out }
import ../words/cast
import ../words/closing
import ../words/findings { finding, meaning_of }
import ../words/phrases { consequence }
import ./parts { PageTitle }

// `on.follow` gets the argument as far as the step that the reader is on, for the board to show.
pub view Ending(story: Story, on.follow: List<Clue>?) {
  summation = sum_up(story) else panic("only a closed case is summed up")
  cited = summation.cited
  culprit = summation.verdict.culprit

  <Lineup culprit={culprit}/>
  <PageTitle kicker="The Summation" title={closing.title(story.clues)}/>
  <p class="prose">
    "“There were {left_by(story.commission, []).size} ways in which this might have happened,” said Inspector Dowse. "
    "“I shall tell you nothing that you do not already know.”"
  </p>
  if closing.premise(story.commission) is some(words) { <p class="prose premise">"“{words}”"</p> }
  <RedHerrings herrings={summation.red_herrings} story={story}/>
  <ol class="argument">
    for at, clue in cited key clue {
      <li
        tabindex="0"
        on.pointerenter={on.follow(cited[..=at].list())}
        on.pointerleave={on.follow(none)}
        on.focus={on.follow(cited[..=at].list())}
        on.blur={on.follow(none)}
      >
        <Step story={story} argument={cited[..=at]} verdict={summation.verdict}/>
      </li>
    }
  </ol>
  <p class="tip">"Point at a step to follow it on the board."</p>
  <Accusation clues={story.clues} verdict={summation.verdict}/>
  <p class="prose">{closing.last_word(culprit)}</p>
}

fn chapter_of(clue: Clue, story: Story) -> Int {
  1 + (story.clues.find(clue) else panic("she cites only the reader's clues"))
}

view RedHerrings(herrings: [Clue], story: Story) {
  if herrings.is_empty() { return }
  <p class="prose">
    if herrings.size == 1 {
      "“First, a red herring. It fits, but I can do without it.”"
    } else {
      "“First, the red herrings. They fit, but I can do without them.”"
    }
  </p>
  <div class="herrings">
    for clue in herrings key clue {
      <p class="herring">
        <span class="chapter">"Ch. {chapter_of(clue, story)}"</span>
        <span class="quoted">{finding(clue).fact}</span>
      </p>
    }
  </div>
}

// The last clue of `argument`, and what it adds to those before it.
view Step(story: Story, argument: [Clue], verdict: Solution) {
  clue = argument.last() else panic("a step has a clue")
  chapter = chapter_of(clue, story)
  earlier = argument[..argument.size - 1]
  left = left_by(story.commission, argument)
  is_cleared = calls_cleared(story.commission, story.clues[..chapter - 1], earlier, clue)

  <span class="chapter">"Ch. {chapter}"</span>
  <p>
    "“"
    if closing.lead_in(earlier.last(), clue, verdict.culprit) is some(words) { "{words} " }
    <strong class="quoted">{finding(clue).fact}</strong>
    " "
    <span class="quoted">{meaning_of(clue, is_cleared)}</span>
    inference = consequence(ruled_out(left_by(story.commission, earlier), left))
    if not inference.is_empty() { " " <em>{inference}</em> }
    "”"
  </p>
  <span class="left"><b>"{left.size}"</b> " left"</span>
}

view Accusation(clues: [Clue], verdict: Solution) {
  <div class="accusation">
    <h3>"“It was {cast.theory(verdict)}.”"</h3>
    <p class="prose">
      "“"
      <span class="quoted">{cast.how_it_works(verdict.method)}</span>
      " And why? "
      <span class="quoted">{cast.gossip(verdict.culprit, verdict.motive)}</span>
      " "
      <span class="quoted">{cast.temptation(verdict.motive)}</span>
      if closing.reproach(clues, verdict) is some(words) { " " <em class="reproach">{words}</em> }
      "”"
    </p>
  </div>
}
