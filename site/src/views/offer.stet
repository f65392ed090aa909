// One of the results that the reader can choose.
import ../rules/clues { narrowed }
import ../rules/solutions { Solution }
import ../rules/story { Offer }
import ../rules/tally { in_play }
import ../words/findings { finding, meaning_in_chapter }
import ../words/phrases { chapter_name }

// `reach` is the editor's hint, of how many chapters the book could still have.
// `on.consider` gets true when the pointer or the focus comes to the card, and false when either
// leaves it.
pub view OfferCard(
  offer: Offer,
  standing: [Solution],
  last_chapter: Int,
  reach: Int?,
  on.consider: Bool,
  on.choose,
) {
  left = narrowed(standing, offer.clue)

  <button
    class="plain offer"
    data-clue={offer.clue.name}
    on.pointerenter={if not event.touch { on.consider(true) }}
    on.pointerleave={on.consider(false)}
    on.focus={on.consider(true)}
    on.blur={on.consider(false)}
    on.click={on.choose()}
  >
    <span class="words">
      <strong class="fact">{finding(offer.clue).fact}</strong>
      <span class="meaning">{meaning_in_chapter(offer.clue, standing)}</span>
      if reach is some(chapter) {
        <span class="hint" class.hopeful={chapter == last_chapter}>
          if chapter == last_chapter { "This can last until " } else { "This will be over by " }
          "{chapter_name(chapter)}."
        </span>
      }
    </span>
    <Thumbnail standing={standing} left={left}/>
    <span class="leaves">
      <span class="left"><b>"{offer.count}"</b> " left"</span>
      <small>{in_play(left).guests.size.with_noun("suspect", "suspects")}</small>
    </span>
  </button>
}

// The board in miniature, as this clue would leave it. It stands in for the preview on a phone.
view Thumbnail(standing: [Solution], left: [Solution]) {
  <svg viewBox="0 0 60 60" aria-hidden="true">
    for at, solution in standing key at {
      <rect
        class={if left.has(solution) { "dot suit-{solution.motive.name}" } else { "lost" }}
        x={1 + Int(solution.method) * 10 + Int(solution.motive) % 2 * 4}
        y={1 + Int(solution.culprit) * 10 + Int(solution.motive) / 2 * 4}
        width="4"
        height="4"
        rx="1.5"
      />
    }
  </svg>
}
