// The drawing room, where the guests have been gathered and the light falls on the thief.
import ../rules/solutions { Guest }
import ../words/cast
import ./people { Inspector, Portrait }
import ./room { Walls }

pub view Lineup(culprit: Guest) {
  middle = seat(culprit) + 45

  <svg
    class="plate"
    viewBox="0 0 600 166"
    role="img"
    aria-label="The six guests, with the light on {cast.name(culprit)}"
  >
    <g class="inked">
      <Walls paper="#6d2f3a" stripe="#783642"/>
      for x in [170, 320, 470] { <Seascape x={x}/> }
    </g>
    for guest in Guest.all if guest != culprit {
      <g transform="translate({seat(guest)} 64) scale(0.9)"><Portrait guest={guest}/></g>
    }
    <g class="lighting">
      <path
        d="M0 0h{middle - 10}l-52 166H0zM600 0H{middle + 10}l52 166H600z"
        fill="#0d1018"
        fill-opacity="0.55"
      />
      <path d="M{middle - 10} 0h20l52 166h-124z" fill="#ffe9a8" fill-opacity="0.55"/>
    </g>
    <g data-accused={culprit.name} transform="translate({middle - 55} 42) scale(1.1)">
      <Portrait guest={culprit}/>
    </g>
    <g transform="translate(-2 38) scale(1.14)"><Inspector/></g>
  </svg>
}

fn seat(guest: Guest) -> Int { 120 + Int(guest) * 77 }

view Seascape(x: Int) {
  <g transform="translate({x} 14)">
    <path d="M0 0h64v42H0z" fill="#d3a845"/>
    <path d="M5 5h54v32H5z" fill="#cfe0dd"/>
    <path d="M5 28h54v9H5z" fill="#5b8fa0"/>
    <path d="M32 9v17H20zM35 13l9 13h-9z" fill="#fffdf6" stroke-width="1"/>
  </g>
}
