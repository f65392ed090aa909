// The board: a row for each guest, a column for each method, and in each square a suit for each
// motive.
import ../art/emblems { MethodSign, Suit, SuitIcon }
import ../art/people { Cameo }
import ../rules/clues { Clue, left_by }
import ../rules/commission { Commission }
import ../rules/solutions { Guest, Method, Motive, Solution, all_solutions }
import ../rules/tally { Tally, in_play }
import ../words/cast
import ./caption { Caption, Subject }

const left_margin = 104
const top_margin = 76
const column_width = 82
const row_height = 78
const board_width = left_margin + 6 * column_width + 4
const board_height = top_margin + 6 * row_height + 4

// With `shows_strokes`, what the last clue ruled out is crossed through. `preview` is a clue that
// the reader is thinking of choosing.
pub view Board(commission: Commission, clues: [Clue], shows_strokes: Bool, preview: Clue?) {
  var subject: Subject? = none

  live standing = left_by(commission, clues)
  live earlier = if shows_strokes {
    left_by(commission, clues[..clues.size - 1])
  } else {
    @standing
  }

  live tally = in_play(@standing)

  <section class="board" aria-label="The board">
    <Count count={@standing.size} tally={@tally}/>
    <svg
      class="grid"
      viewBox="0 0 {board_width} {board_height}"
      role="img"
      aria-label={describe(@tally)}
      on.pointerleave={if not event.touch { @subject = none }}
    >
      <Rules/>
      for guest in Guest.all {
        <g on.pointerenter={@subject = :guest(guest)}>
          <RowHeading guest={guest} is_out={not @tally.guests.has(guest)}/>
        </g>
      }
      for method in Method.all {
        <g on.pointerenter={@subject = :method(method)}>
          <ColumnHeading method={method} is_out={not @tally.methods.has(method)}/>
        </g>
      }
      for at, solution in all_solutions key at {
        <g on.pointerenter={@subject = :solution(solution)}>
          <Mark solution={solution} fate={fate_of(solution, @standing, @earlier, preview)}/>
        </g>
      }
      if @standing is [verdict] { <RedString verdict={verdict}/> }
    </svg>
    <Legend motives={@tally.motives}/>
    <Caption subject={@subject} commission={commission} clues={clues}/>
  </section>
}

view Legend(motives: [Motive]) {
  <ul class="legend" aria-label="Motives">
    for motive in Motive.all {
      <li class.out={not motives.has(motive)}>
        <SuitIcon motive={motive}/>{cast.motive_label(motive)}
      </li>
    }
  </ul>
}

type Fate = standing | threatened | struck | gone

fn fate_of(solution: Solution, standing: [Solution], earlier: [Solution], preview: Clue?) -> Fate {
  if not standing.has(solution) {
    return if earlier.has(solution) { :struck } else { :gone }
  }

  if preview is some(clue) and not clue.allows(solution) { :threatened } else { :standing }
}

fn describe(tally: Tally) -> Text {
  guests = tally.guests.map(guest => Text(cast.name(guest))).join(", ")
  methods = tally.methods.map(method => cast.the_method(method)).join(", ")
  motives = tally.motives.map(motive => Text(motive.name)).join(", ")
  "Suspects: {guests}. Methods: {methods}. Motives: {motives}."
}

view Count(count: Size, tally: Tally) {
  <header role="status">
    <strong class="count" key={count}>"{count}"</strong>
    <div>
      <h2>
        if count == 1 { "solution is left" } else { "solutions are still standing" }
      </h2>
      <p class="tally">
        "{tally.guests.size.with_noun("suspect", "suspects")} · "
        "{tally.methods.size.with_noun("method", "methods")} · "
        "{tally.motives.size.with_noun("motive", "motives")}"
      </p>
    </div>
  </header>
}

fn column_middle(method: Method) -> Int {
  left_margin + Int(method) * column_width + column_width / 2
}

fn row_middle(guest: Guest) -> Int { top_margin + Int(guest) * row_height + row_height / 2 }

fn position(solution: Solution) -> (Int, Int) {
  (across, down) = match solution.motive {
    :love => (-16, -15)
    :money => (16, -15)
    :revenge => (-16, 15)
    :fear => (16, 15)
  }

  (column_middle(solution.method) + across, row_middle(solution.culprit) + down)
}

// Each line bows a little, as one drawn in chalk would.
view Rules() {
  for line in 0..6 {
    bow = if line % 2 == 0 { 3 } else { -3 }
    <path class="rule" d="M8 {top_margin + line * row_height}q290 {bow} {board_width - 14} 0"/>
    <path class="rule" d="M{left_margin + line * column_width} 10q{bow} 260 0 {board_height - 16}"/>
  }
}

view RowHeading(guest: Guest, is_out: Bool) {
  <g
    class="heading"
    class.out={is_out}
    transform="translate({left_margin / 2} {row_middle(guest)})"
  >
    <g transform="translate(0 -8) scale(0.54)"><Cameo guest={guest}/></g>
    <text y="33">{cast.name(guest)}</text>
  </g>
}

view ColumnHeading(method: Method, is_out: Bool) {
  <g class="heading" class.out={is_out} transform="translate({column_middle(method)} 26)">
    <circle class="target" r="30"/>
    <MethodSign method={method}/>
    <text y="40">{cast.method_label(method)}</text>
  </g>
}

view Mark(solution: Solution, fate: Fate) {
  (x, y) = position(solution)

  <g
    class="mark {fate.name}"
    data-solution="{solution.culprit.name} {solution.method.name} {solution.motive.name}"
    transform="translate({x} {y})"
    style.--delay="{(x + y) / 2}ms"
  >
    <circle class="target" r="16"/>
    <Suit motive={solution.motive}/>
    if fate == :struck { <path class="stroke" d="M-9 8 9-8" pathLength="1"/> }
  </g>
}

// The last solution is ringed, and tied to its guest and its method.
view RedString(verdict: Solution) {
  (x, y) = position(verdict)
  (guest_x, guest_y) = (left_margin / 2 + 27, row_middle(verdict.culprit) - 8)
  (method_x, method_y) = (column_middle(verdict.method), top_margin - 3)

  <g class="red-string">
    <path d="M{x - 18} {y}Q{(x + guest_x) / 2} {y + 22} {guest_x} {guest_y}" pathLength="1"/>
    <path d="M{x} {y - 18}L{method_x} {method_y}" pathLength="1"/>
    <circle cx={x} cy={y} r="18" pathLength="1"/>
    <circle class="pin" cx={guest_x} cy={guest_y} r="4"/>
    <circle class="pin" cx={method_x} cy={method_y} r="4"/>
  </g>
}
