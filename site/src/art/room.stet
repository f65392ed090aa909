// The trophy room, which fills up with whatever the reader decides was there.
import ../rules/clues { Clue, Inquiry }
import ./exhibits { Exhibit, SpeechBubble }
import ./people { Butler, Inspector, Portrait }

// `inquiry` is the one that's under way, and is none before the Inspector has arrived.
pub view Room(clues: [Clue], inquiry: Inquiry?) {
  is_portrait_covered = not clues.any(clue => clue.inquiry == :portrait)

  <svg
    class="plate"
    viewBox="0 0 600 230"
    role="img"
    aria-label="The trophy room, with an empty pedestal standing in a puddle"
  >
    <g class="inked">
      <Walls paper="#2f5d5a" stripe="#356865"/>
      <Lifebelt/>
      <Door/>
      <Painting is_covered={is_portrait_covered} is_turned={clues.has(:turned_portrait)}/>
      <BarredWindow/>
      <WaysIn/>
      <Aquarium/>
      <Puddle clues={clues}/>
      <Pedestal/>
      for at, clue in clues key clue { <Exhibit clue={clue} chapter={at + 1}/> }
    </g>
    if inquiry is some(current) {
      <g transform="translate(2 86) scale(1.3)"><g class="figure"><Inspector/></g></g>
      <Witness key={current} inquiry={current}/>
      if clues.last() is some(clue) and clue.inquiry == current { <SpeechBubble clue={clue}/> }
    }
  </svg>
}

view Witness(inquiry: Inquiry) {
  <g transform="translate(468 86) scale(1.3)">
    if inquiry.witness is some(guest) {
      <g class="figure" data-witness={guest.name}><Portrait guest={guest}/></g>
    } else if inquiry == :butler {
      <g class="figure" data-witness="butler"><Butler/></g>
    }
  </g>
}

pub view Walls(paper: Literal, stripe: Literal) {
  <path d="M-2-2h604v170H-2z" fill={paper}/>
  <path
    d="M0 60h600"
    stroke={stripe}
    stroke-width="124"
    stroke-dasharray="12 14"
    stroke-linecap="butt"
  />
  <path d="M-2 122h604v44H-2z" fill="#6b4429"/>
  <path
    d="M6 144h600"
    stroke="#5b3921"
    stroke-width="26"
    stroke-dasharray="40 10"
    stroke-linecap="butt"
  />
  <path d="M-2 166h604v66H-2z" fill="#8f3d35"/>
  <path d="M0 174h600" stroke="#c58b4b" stroke-width="3" stroke-dasharray="1 8"/>
}

view Lifebelt() {
  <circle cx="62" cy="54" r="24" stroke-width="14"/>
  <circle cx="62" cy="54" r="24" stroke="#f6f0dc" stroke-width="11"/>
  <circle
    cx="62"
    cy="54"
    r="24"
    stroke="#c8452f"
    stroke-width="11"
    stroke-dasharray="13 24.7"
    stroke-linecap="butt"
  />
}

view Door() {
  <path d="M130 40h70v126h-70z" fill="#4c2f1b"/>
  <path d="M136 46h58v120h-58z" fill="#86562f"/>
  <path d="M144 55h42v38h-42zM144 122h42v36h-42z" fill="#764a27"/>
  <path d="M176 97h14v21h-14z" fill="#e3b94e"/>
  <path d="M183 105v8" stroke-width="2"/>
  <circle cx="183" cy="105" r="2" fill="#2a2320"/>
}

view Painting(is_covered: Bool, is_turned: Bool) {
  <g transform="translate(212 34)">
    <path d="M12 0 27-12 42 0"/>
    <path d="M0 0h54v68H0z" fill="#d3a845"/>
    if is_covered {
      <path d="M-3-2h60l3 66-12-5-10 7-13-8-12 5-17-6z" fill="#ded8c6"/>
      <path d="M12 4 9 48M27 6v42M43 4l4 46" stroke="#b5ae99"/>
    } else if is_turned {
      <path class="turned" d="M4 4h46v60H4z" fill="#b08d5e"/>
      <path d="M4 22 27 6l23 16M18 44h18v10H18z"/>
    } else {
      <path class="admiral" d="M5 5h44v58H5z" fill="#a9c3c9"/>
      <path d="M9 63q2-17 18-17t18 17z" fill="#1f2a44"/>
      <circle cx="27" cy="34" r="10" fill="#eeae94"/>
      <path d="M17 36q10 3 20 0 0 17-10 18-10-1-10-18z" fill="#f6f3ea"/>
      <path d="M8 27Q27 0 46 27z" fill="#1f2a44"/>
      <path d="M20 29l5 2M34 29l-5 2M23 33v0M31 33v0" stroke-width="2"/>
    }
  </g>
}

view BarredWindow() {
  <path d="M500 112V50a36 36 0 0 1 72 0v62z" fill="#f3c99b"/>
  <circle cx="548" cy="84" r="13" fill="#fff0c4" stroke="none"/>
  <path d="M500 86h72v26h-72z" fill="#6ea3b0"/>
  <path d="M518 19v93M536 14v98M554 19v93M500 58h72" stroke-width="2.4"/>
  <path d="M494 112h84v6h-84z" fill="#e8dfc6"/>
}

// The skylight, the drain and the smugglers' hatch.
view WaysIn() {
  <path d="M282 16h72l34 180H248z" fill="#fff6d0" fill-opacity="0.13" stroke="none"/>
  <path d="M266-2h104l-16 18h-72z" fill="#cfe6ea"/>
  <path d="M301-2l5 18M335-2l-5 18"/>
  <path d="M236 166v-10a13 11 0 0 1 26 0v10z" fill="#1b1715"/>
  <path d="M243 148v17M249 146v19M255 148v17" stroke="#8b9597"/>
  <path d="M482 184h66l16 26h-74z" fill="#86562f"/>
  <path d="M504 184l10 26M526 184l13 26"/>
  <ellipse cx="522" cy="200" rx="6" ry="3" stroke="#e3b94e" stroke-width="2"/>
}

view Aquarium() {
  <path d="M388 132v44M456 132v44M388 160h68" stroke-width="4"/>
  <path d="M380 72h84v56h-84z" fill="#d5ecee"/>
  <path d="M380 80q10-4 21 0t21 0 21 0 21 0v48h-84z" fill="#6fc0c4"/>
  <path d="M388 127q-5-12 1-20t-1-14M456 127q5-10 0-18t2-10" stroke="#2f7a4d" stroke-width="3"/>
  <g class="eel">
    <path d="M402 112q8-10 16-2t20-9" stroke="#44515c" stroke-width="7"/>
    <path d="M437 100v0" stroke="#fff" stroke-width="2.4"/>
  </g>
  <path d="M376 128h92v6h-92z" fill="#4c2f1b"/>
}

// It spreads a little further with every chapter, and takes its color from its taste.
view Puddle(clues: [Clue]) {
  color: Literal = match clues.first_where(clue => clue.inquiry == :water) {
    some(:icy_water) => "#d9f3fb"
    some(:salt_water) => "#5fc2c2"
    some(:muddy_water) => "#8c9a5b"
    else => "#9cc9dc"
  }

  <g transform="translate(318 197)">
    <g class="puddle" style.scale={0.75 + 0.11 * F64(clues.size)}>
      <path
        d="M-96 0q-4-10 26-11 8-8 44-6t58 0q34-2 36 6 34 2 28 11-4 7-30 7-4 10-44 9-26 5-52-1-34 2-38-7-26 0-28-8z"
        fill={color}
        stroke="#f6fdff"
      />
      <ellipse class="ripple" cx="28" cy="2" rx="16" ry="4" stroke="#fff"/>
      <path d="M-66-2h16M-44 7h20" stroke="#fff"/>
    </g>
  </g>
}

view Pedestal() {
  <path d="M303 120h30v62h-30z" fill="#e8dfc6"/>
  <path d="M311 124v54M318 124v54M325 124v54" stroke="#bdb293"/>
  <path d="M294 112h48v8h-48zM296 182h44v10h-44z" fill="#f6f0dc"/>
  <path class="drip" d="M343 121q4 7 0 8-4-1 0-8z" fill="#d9f3fb" stroke="none"/>

  // Where the Swan used to be.
  <path
    d="M286 62l7-6q10-9 16 1 3 8-7 22-4 8 2 10 10-16 26-15-2 5-5 8 12-4 25-4-2 30-28 31h-12q-22-2-19-22 2-8 9-18 2-6-3-6z"
    fill="#ffffff1f"
    stroke="#fff6d0"
    stroke-width="1.8"
    stroke-dasharray="4 4.5"
  />
}
