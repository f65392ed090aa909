// All that's known before the first chapter, which is all that the clues and the summation rely on.
import widgets/tabs
import ../art/emblems { MethodSign, SuitIcon }
import ../art/people { Cameo }
import ../rules/commission { Commission }
import ../rules/solutions { Guest, Method, Motive }
import ../words/cast
import ../words/commissions { full_name, rulings }
import ./parts { Folder }

table Section | label: Str {
  guests      | "The guests"
  methods     | "The methods"
  motives     | "The motives"
}

pub view Facts(commission: Commission, on.close) {
  var section = Section.guests

  <Folder title="The Facts of the Case" on.close={on.close()}>
    <p>
      "The Inspector knows all this before she begins. The innocent always tell the truth, and the thief may not."
    </p>
    if commission != :original { <Rulings commission={commission}/> }
    <tabs.Tabs
      id="facts"
      aria-label="Facts"
      items={Section.all}
      selected={@section}
      on.select={@section = value}
    >
      view label(item) { {item.label} }
    </tabs.Tabs>
    <tabs.Panel id="facts">
      <div class="entries">
        match @section {
          :guests => for guest in Guest.all {
            <GuestEntry guest={guest} is_out={commission.guest == guest}/>
          }
          :methods => for method in Method.all {
            <MethodEntry method={method} is_out={commission.method == method}/>
          }
          :motives => for motive in Motive.all {
            <MotiveEntry motive={motive} is_out={commission.motive == motive}/>
          }
        }
      </div>
    </tabs.Panel>
  </Folder>
}

view Rulings(commission: Commission) {
  <div class="rulings">
    <h3>{full_name(commission)}</h3>
    for ruling in rulings(commission) { <p><strong>{ruling.denial}</strong> " {ruling.reason}"</p> }
  </div>
}

view Heading(name: Str, is_out: Bool) {
  <h3>
    if is_out { <s>{name}</s> " " <small>"ruled out"</small> } else { {name} }
  </h3>
}

view GuestEntry(guest: Guest, is_out: Bool) {
  <article data-entry={guest.name}>
    <svg viewBox="-53 -53 106 106" aria-hidden="true"><Cameo guest={guest}/></svg>
    <div>
      <Heading name={cast.name(guest)} is_out={is_out}/>
      <p>{cast.sketch(guest)}</p>
      <p class="traits">
        <span class="badge">
          if guest.is_lady() { "lady" } else { "gentleman" }
        </span>
        if guest.is_family() { <span class="badge">"family"</span> }
        if guest.wears_glasses() { <span class="badge">"wears glasses"</span> }
        if guest.smokes() { <span class="badge">"smokes"</span> }
      </p>
    </div>
    <ul>
      for motive in Motive.all {
        <li>
          <SuitIcon motive={motive}/>
          <span class="sr-only">"{cast.motive_label(motive)}: "</span>
          {cast.gossip(guest, motive)}
        </li>
      }
    </ul>
  </article>
}

view MethodEntry(method: Method, is_out: Bool) {
  <article data-entry={method.name}>
    <svg viewBox="-28 -28 56 56" aria-hidden="true"><MethodSign method={method}/></svg>
    <div>
      <Heading name={cast.method_label(method)} is_out={is_out}/>
      <p>{cast.how_it_works(method)}</p>
      <p class="traits">
        <span class="badge">
          if method.is_outdoors() { "out of doors" } else { "indoors" }
        </span>
        <span class="badge">
          if method.is_before_locking() { "before the locking" } else { "after the locking" }
        </span>
        if method.enters_room() { <span class="badge">"sets foot in the room"</span> }
        if method.turns_hinge() { <span class="badge">"creaks a hinge"</span> }
        if method.needs_sardines() { <span class="badge">"needs sardines"</span> }
      </p>
    </div>
  </article>
}

view MotiveEntry(motive: Motive, is_out: Bool) {
  <article data-entry={motive.name}>
    <span class="large-suit"><SuitIcon motive={motive}/></span>
    <div>
      <Heading name={cast.motive_label(motive)} is_out={is_out}/>
      <p>{cast.temptation(motive)}</p>
    </div>
  </article>
}
