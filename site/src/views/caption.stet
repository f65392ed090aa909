// The lines under the board, which explain whatever the reader is pointing at.
import ../rules/clues { Clue }
import ../rules/commission { Commission }
import ../rules/solutions { Guest, Method, Solution }
import ../words/cast
import ../words/commissions { ruling_against }
import ../words/findings { finding }

pub type Subject = guest(Guest) | method(Method) | solution(Solution)

pub view Caption(subject: Subject?, commission: Commission, clues: [Clue]) {
  <p class="caption">
    match subject {
      none => "Each suit is one solution. Point at one, or tap it, to read it."
      some(:guest(guest)) => <Entry title={cast.name(guest)} text={cast.sketch(guest)}/>
      some(:method(method)) => <Entry
        title={cast.method_label(method)}
        text={cast.how_it_works(method)}
      />
      some(:solution(solution)) => <Entry
        title={cast.theory(solution)}
        text={prospects(solution, commission, clues)}
      />
    }
  </p>
}

view Entry(title: Str, text: Str) {
  <strong>"{title}."</strong>
  " {text}"
}

fn prospects(solution: Solution, commission: Commission, clues: [Clue]) -> Text {
  if ruling_against(commission, solution) is some(ruling) {
    return "Ruled out from the start: {ruling.denial}"
  }

  match clues.first_where(clue => not clue.allows(solution)) {
    some(clue) => "Ruled out: {finding(clue).fact}"
    none => cast.gossip(solution.culprit, solution.motive)
  }
}
