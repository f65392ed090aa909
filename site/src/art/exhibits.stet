// What each clue adds to the picture of the trophy room.
import icons { Drawing, Icon }
import ../rules/clues { Clue }

// A clue that can be pointed at stays in the room, with its chapter's number beside it.
pub view Exhibit(clue: Clue, chapter: Int) {
  (x, y) = place(clue) else return

  <g class="exhibit" data-exhibit={clue.name} transform="translate({x} {y})">
    match clue {
      :icy_water => <path d="M-30-8l9-3 5 7-10 4zM-42 2l6-3 4 5-7 2z" fill="#fff"/>
      :salt_water => <path d="M-28-10l2 6 8 1-6 4 2 6-7-3-7 3 2-6-5-4 8-1z" fill="#f09a55"/>
      :muddy_water => <path d="M-28 0l12-3a13 6 0 1 0 0 5z" fill="#4f9448"/>
      :ash => <path d="M-36 4q6-2 9-9 3-3 6 2 2 5 8 7z" fill="#b9b9b9"/>
      :dry_boots => <Boots color="#4c2f1b" is_wet={false}/>
      :wet_galoshes => <Boots color="#d9738c" is_wet={true}/>
      :wet_brogues => <Boots color="#c08a4a" is_wet={true}/>
      :asking_price => <Blotter is_inked={true}/>
      :blank_blotter => <Blotter is_inked={false}/>
      :barking_dog => <Dog is_barking={true}/>
      :silent_dog => <Dog is_barking={false}/>
      else => {}
    }
    <path d="M-8 6l3-17H5L8 6z" fill="#f7d85b"/>
    <text y="3">"{chapter}"</text>
  </g>
}

table place(clue: Clue) -> (Int, Int)? {
  :icy_water or :salt_water or :muddy_water   => (290, 202)
  :ash or :clean_carpet                       => (384, 184)
  :dry_boots or :wet_galoshes or :wet_brogues => (376, 220)
  :asking_price or :blank_blotter             => (452, 214)
  :turned_portrait or :staring_portrait       => (239, 116)
  :barking_dog or :silent_dog                 => (208, 214)
  else                                        => none
}

view Boots(color: Literal, is_wet: Bool) {
  <path d="M-62 1h50l3 7h-56z" fill="#c9ced1"/>
  <path d="M-58-20h11v14q11 2 11 10h-22zM-40-18h11v14q14 2 14 10h-25z" fill={color}/>
  if is_wet {
    <path d="M-64-16l-4-4M-65-7h-6M-23-16l4-5" stroke="#d9f3fb" stroke-width="2.4"/>
  }
}

view Blotter(is_inked: Bool) {
  <path d="M-52-14h34l6 22h-44z" fill="#f6d9dc"/>
  if is_inked {
    <text class="mirrored" transform="translate(-34 2) scale(-1 1)">"400"</text>
  }
}

view Dog(is_barking: Bool) {
  <g transform="translate(-44 -4)">
    <path d="M-26 8q-6-26 18-25 20 0 22 25z" fill="#ead9b8"/>
    <path d="M-14-16q-4 12 6 12 6-4 2-13z" fill="#a9713d"/>
    <g transform={if is_barking { "translate(14 -20) rotate(-18)" } else { "translate(14 -3)" }}>
      <ellipse rx="14" ry="12" fill="#ead9b8"/>
      <path d="M-7-10q-11-2-10 9 7-1 10-9zM7-10q11-2 10 9-7-1-10-9z" fill="#a9713d"/>
      <path d="M-2 1h4" stroke-width="4"/>
      if is_barking {
        <ellipse cy="8" rx="5" ry="4" fill="#7a1f24"/>
        <path d="M-5-4v0M5-4v0" stroke-width="3"/>
        <path d="M20 2h8M19 9l7 4M20-6l7-4" stroke="#fff6d0" stroke-width="2"/>
      } else {
        <path d="M-8-4q2 2 5 0M3-4q3 2 5 0M-7 8q4-1 7-5 3 4 7 5"/>
        <path d="M10-22h6l-6 6h6M19-31h7l-7 7h7" stroke="#fff6d0"/>
      }
    </g>
  </g>
}

// What a witness says is gone with the chapter, so it gets a bubble and no marker.
pub view SpeechBubble(clue: Clue) {
  drawing = gist(clue) else return

  <g class="exhibit inked" transform="translate(462 56)">
    <path
      d="M-22-30h44q10 0 10 10v30q0 10-8 10l14 26-32-26h-28q-10 0-10-10v-30q0-10 10-10z"
      fill="#fffaf0"
    />
    <g class="gist" transform="translate(-16 -21)"><Icon name={drawing} width="32" height="32"/></g>
  </g>
}

table gist(clue: Clue) -> Drawing? {
  :no_romance                                  => icons.heart_off
  :love_letter                                 => icons.book_heart
  :lantern                                     => icons.flame
  :empty_grounds                               => icons.trees
  :dark_prayer                                 => icons.skull
  :no_grudges                                  => icons.handshake
  :missing_tonic                               => icons.flask_round
  :steady_pulses                               => icons.heart_pulse
  :silent_night                                => icons.volume_off
  :creaking_hinge                              => icons.music
  :full_larder                                 => icons.fish
  :missing_sardines                            => icons.fish_off
  :empty_corridor                              => icons.eye_off
  :glint_of_glass                              => icons.glasses
  :bare_face                                   => icons.user
  :heron_slips or :teal_slips or :plover_slips => icons.triangle_alert
  else                                         => none
}
