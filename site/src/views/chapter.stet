// The pages that lead up to the summation.
import icons { Icon }
import ../rules/clues { Clue, Inquiry, left_by }
import ../rules/commission { Commission }
import ../rules/library { reach }
import ../rules/story { Story }
import ../rules/tally { in_play, ruled_out }
import ../words/commissions { rulings }
import ../words/findings { finding, meaning_in_chapter }
import ../words/inquiries { opening }
import ../words/phrases { chapter_name, closure, consequence, in_words }
import ./offer { OfferCard }
import ./parts { NextButton, PageTitle }
import ./reasoning { Reasoning }

pub view Prologue(commission: Commission, is_own: Bool, on.next) {
  field = in_play(left_by(commission, []))

  <PageTitle kicker="Prologue" title="In Which a Swan Leaves a Puddle"/>
  <p class="prose opening">
    "The Admiral had won the Crystal Swan again. At seven it stood in the trophy room of Highwater "
    "Hall. At eight the butler locked the door, and he slept with the key. At dawn the pedestal was "
    "bare, and a puddle was spreading across the floor."
  </p>
  if commission != :original {
    <p class="prose rulings">
      for ruling in rulings(commission) { <strong>{ruling.denial}</strong> " {ruling.reason} " }
    </p>
  }
  <p class="prose">
    "One of {in_words(field.guests.size)} guests took it, in one of {in_words(field.methods.size)} ways, "
    "for one of {in_words(field.motives.size)} reasons. Nobody knows which. "
    <em>"Not even this page."</em>
  </p>
  <p class="brief">
    if is_own {
      "Inspector Dowse chooses where to look, and " <strong>"you choose what she finds."</strong>
      " Every clue wipes solutions off the board, until somebody has to be guilty. "
      "Can you keep her guessing until {chapter_name(commission.last_chapter)}?"
    } else {
      "Inspector Dowse chose where to look, and " <strong>"a reader chose what she found."</strong>
      " Turn the pages, and watch those choices make somebody guilty."
    }
  </p>
  <footer class="page-foot">
    <NextButton label="Send for the Inspector" on.press={on.next()}/>
  </footer>
}

pub view UnwrittenChapter(story: Story, on.consider: Clue?, on.choose: Clue) {
  var has_asked_editor = false
  var shows_reasoning = false

  live inquiry = story.next_inquiry()

  <Opening commission={story.commission} chapter={story.clues.size + 1} inquiry={@inquiry}/>
  <h3>{opening(@inquiry).question} <span>" You decide."</span></h3>
  <div class="offers">
    for offer in story.offers() {
      <OfferCard
        offer={offer}
        standing={story.standing}
        last_chapter={story.commission.last_chapter}
        reach={
          if @has_asked_editor { reach(story.commission, story.clues + [offer.clue]) } else { none }
        }
        on.consider={on.consider(if value { offer.clue } else { none })}
        on.choose={on.choose(offer.clue)}
      />
    }
  </div>
  <footer class="page-foot">
    <button class="ghost small" on.click={@shows_reasoning = true}>
      <Icon name={icons.notebook_pen}/>"Why this inquiry?"
    </button>
    <button
      class="ghost small"
      aria-pressed={@has_asked_editor}
      on.click={@has_asked_editor = not @has_asked_editor}
    >
      <Icon name={icons.lightbulb}/>"Ask your editor"
    </button>
  </footer>
  if @shows_reasoning {
    <Reasoning story={story} on.close={@shows_reasoning = false}/>
  }
}

// The chapter that ends with the last of these clues.
pub view WrittenChapter(commission: Commission, clues: [Clue], is_own: Bool, on.next, on.rewrite) {
  clue = clues.last() else panic("a written chapter has a clue")
  at_opening = left_by(commission, clues[..clues.size - 1])
  standing = left_by(commission, clues)
  lost = ruled_out(at_opening, standing)
  words = finding(clue)

  <Opening commission={commission} chapter={clues.size} inquiry={clue.inquiry}/>
  <div class="outcome" id="outcome" tabindex="-1">
    <p class="prose">{words.passage}</p>
    <p class="note">
      <strong>{words.fact}</strong>
      " {meaning_in_chapter(clue, at_opening)} "
      <em>{consequence(lost)}</em>
    </p>
    if is_own and standing.size == 1 {
      <p class="closure">{closure(clues.size, commission.last_chapter)}</p>
    }
  </div>
  <footer class="page-foot">
    if is_own {
      <button class="ghost" on.click={on.rewrite()}>
        <Icon name={icons.eraser}/>
        "Rewrite from here"
      </button>
    }
    <NextButton
      label={if standing.size == 1 { "Gather the guests" } else { "Turn the page" }}
      on.press={on.next()}
    />
  </footer>
}

view Opening(commission: Commission, chapter: Int, inquiry: Inquiry) {
  kicker = chapter_name(chapter)
    + if chapter == commission.last_chapter { ", and Last" } else { "" }

  <PageTitle kicker={kicker} title={opening(inquiry).title}/>
  <p class="prose">{opening(inquiry).text}</p>
}
