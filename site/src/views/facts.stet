// All that's known before the first chapter, which is all that the clues and the summation rely on.
import widgets/tabs
import ../art/emblems { MethodSign, SuitIcon }
import ../art/people { Cameo }
import ../rules/solutions { Guest, Method, Motive }
import ../words/cast
import ./parts { Folder }

table Section | label: Str {
  guests      | "The guests"
  methods     | "The methods"
  motives     | "The motives"
}

pub view Facts(on.close) {
  var section = Section.guests

  <Folder title="The Facts of the Case" on.close={on.close()}>
    <p>
      "The Inspector knows all this before she begins. The innocent always tell the truth, and the thief may not."
    </p>
    <tabs.Tabs
      id="facts"
      aria-label="Facts"
      items={Section.all}
      selected={@section}
      on.select={@section = value}
    >
      view label(item) { {item.label} }
    </tabs.Tabs>
    <tabs.Panel id="facts">
      <div class="entries">
        match @section {
          :guests => for guest in Guest.all { <GuestEntry guest={guest}/> }
          :methods => for method in Method.all { <MethodEntry method={method}/> }
          :motives => for motive in Motive.all { <MotiveEntry motive={motive}/> }
        }
      </div>
    </tabs.Panel>
  </Folder>
}

view GuestEntry(guest: Guest) {
  <article data-entry={guest.name}>
    <svg viewBox="-53 -53 106 106" aria-hidden="true"><Cameo guest={guest}/></svg>
    <div>
      <h3>{cast.name(guest)}</h3>
      <p>{cast.sketch(guest)}</p>
      <p class="traits">
        <span class="badge">
          if guest.is_lady() { "lady" } else { "gentleman" }
        </span>
        if guest.is_family() { <span class="badge">"family"</span> }
        if guest.wears_glasses() { <span class="badge">"wears glasses"</span> }
        if guest.smokes() { <span class="badge">"smokes"</span> }
      </p>
    </div>
    <ul>
      for motive in Motive.all {
        <li>
          <SuitIcon motive={motive}/>
          <span class="sr-only">"{cast.motive_label(motive)}: "</span>
          {cast.gossip(guest, motive)}
        </li>
      }
    </ul>
  </article>
}

view MethodEntry(method: Method) {
  <article data-entry={method.name}>
    <svg viewBox="-28 -28 56 56" aria-hidden="true"><MethodSign method={method}/></svg>
    <div>
      <h3>{cast.method_label(method)}</h3>
      <p>{cast.how_it_works(method)}</p>
      <p class="traits">
        <span class="badge">
          if method.is_outdoors() { "out of doors" } else { "indoors" }
        </span>
        <span class="badge">
          if method.is_before_locking() { "before the locking" } else { "after the locking" }
        </span>
        if method.enters_room() { <span class="badge">"sets foot in the room"</span> }
        if method.turns_hinge() { <span class="badge">"creaks a hinge"</span> }
        if method.needs_sardines() { <span class="badge">"needs sardines"</span> }
      </p>
    </div>
  </article>
}

view MotiveEntry(motive: Motive) {
  <article data-entry={motive.name}>
    <span class="large-suit"><SuitIcon motive={motive}/></span>
    <div>
      <h3>{cast.motive_label(motive)}</h3>
      <p>{cast.temptation(motive)}</p>
    </div>
  </article>
}
