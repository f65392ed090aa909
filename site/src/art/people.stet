// Everyone's head and shoulders. Each is drawn in a box 100 wide and 112 high, with the face
// centered on (50, 48).
import ../rules/solutions { Guest }

pub view Portrait(guest: Guest) {
  <g class="inked">
    match guest {
      :heron => <Heron/>
      :coot => <Coot/>
      :teal => <Teal/>
      :bittern => <Bittern/>
      :plover => <Plover/>
      :snipe => <Snipe/>
    }
  </g>
}

// A portrait in a round frame of radius 50, centered on the origin.
pub view Cameo(guest: Guest) {
  <circle r="50" fill="#efe3c4"/>
  <g clip-path="url(#cameo)">
    <g transform="translate(-54 -52) scale(1.08)"><Portrait guest={guest}/></g>
  </g>
  <circle r="50" fill="none" stroke="#c9a24a" stroke-width="4"/>
}

// The page draws this once, for every cameo to be cropped by.
pub view CameoShape() {
  <svg class="definitions" aria-hidden="true"><clipPath id="cameo"><circle r="50"/></clipPath></svg>
}

view Bust(skin: Literal, coat: Literal) {
  <path d="M42 62v20h16V62z" fill={skin}/>
  <path d="M8 114q1-29 33-35l9 9 9-9q32 6 33 35z" fill={coat}/>
  <circle cx="31" cy="50" r="4" fill={skin}/>
  <circle cx="69" cy="50" r="4" fill={skin}/>
  <ellipse cx="50" cy="48" rx="19" ry="23" fill={skin}/>
  <path d="M50 47l-3 9h4"/>
}

view Eyes() { <path d="M42 46v1.5M58 46v1.5" stroke-width="3.4"/> }

view Spectacles() {
  <circle cx="41.5" cy="47" r="6.5" fill="#fff6"/>
  <circle cx="58.5" cy="47" r="6.5" fill="#fff6"/>
  <path d="M48 46h4M35 46l-4-1M65 46l4-1"/>
  <Eyes/>
}

view Heron() {
  <path d="M58 22Q66 2 88 6 80 22 58 26z" fill="#8fb6c9"/>
  <circle cx="50" cy="19" r="11" fill="#d7d5d8"/>
  <Bust skin="#f3d9c4" coat="#6a4a82"/>
  <path d="M29 48Q22 22 50 22t21 26Q66 34 50 31 34 34 29 48z" fill="#d7d5d8"/>
  <path d="M38 47q4 3 8 0M54 47q4 3 8 0M38 41q4-4 8-1M54 40q4-3 8 1"/>
  <path d="M45 63q5-3 10 0" stroke="#9c3350" stroke-width="2.4"/>
  <path class="pearls" d="M39 80q11 14 22 0M34 83q16 26 32 0M31 57v0M69 57v0"/>
}

view Coot() {
  <Bust skin="#eeae94" coat="#b23a30"/>
  <path d="M40 76h20v9H40z" fill="#22303a"/>
  <path d="M11 92l20-11 3 6-20 11zM89 92 69 81l-3 6 20 11z" fill="#e3b94e"/>
  <path d="M62 97h6v7h-6z" fill="#7fb3d0"/>
  <circle cx="65" cy="107" r="3.5" fill="#e3b94e"/>
  <path d="M32 46q-7-8 1-16l4 5zM68 46q7-8-1-16l-4 5z" fill="#f6f3ea"/>
  <circle cx="58.5" cy="47" r="6.5" fill="#fff7"/>
  <path d="M65 49q6 16 1 30" stroke="#a87c1c" stroke-width="1"/>
  <Eyes/>
  <path d="M36 40l10 3M54 38l10-2" stroke-width="2.6"/>
  <path
    d="M50 56q-9-4-16 3-4 3-10-2 2 13 16 9 7-2 10-5 3 3 10 5 14 4 16-9-6 5-10 2-7-7-16-3z"
    fill="#f6f3ea"
  />
}

view Teal() {
  <Bust skin="#a9714b" coat="#1f5a5c"/>
  <path d="M39 76q11 5 22 0v8q-11 5-22 0z" fill="#fffdf6"/>
  <path d="M50 95v14M45 100h10" stroke="#e3b94e" stroke-width="2.6"/>
  <path d="M31 46q-4-12 4-17l2 10zM69 46q4-12-4-17l-2 10z" fill="#cfcfcf"/>
  <path d="M33 30q0-16 17-16t17 16z" fill="#262b30"/>
  <ellipse cx="50" cy="30" rx="29" ry="4.5" fill="#262b30"/>
  <Spectacles/>
  <path d="M43 61q7 6 14 0"/>
}

view Bittern() {
  <circle cx="31" cy="64" r="9" fill="#2b2228"/>
  <Bust skin="#c98f63" coat="#a67c2e"/>
  <path d="M41 78l9 6 9-6 1 36H40z" fill="#fffdf6"/>
  <path d="M50 84l-4 5 2 25h4l2-25z" fill="#3d6b47"/>
  <path d="M41 78 30 90l8 5-3 5 6 14M59 78l11 12-8 5 3 5-6 14"/>
  <path d="M30 50Q24 22 50 22t20 28Q68 36 58 31 44 40 33 39z" fill="#2b2228"/>
  <Spectacles/>
  <path d="M44 63h11"/>
  <path d="M54 63q8 0 12 7h7" stroke-width="2.6"/>
  <path d="M71 62h10v8q-5 6-10 0z" fill="#6b3f22"/>
  <path class="smoke" d="M76 58q-4-5 1-9t0-9"/>
}

view Plover() {
  <path d="M26 64Q20 20 50 20t24 44q-10 6-24 2-14 4-24-2z" fill="#b5482a"/>
  <Bust skin="#f7dcc8" coat="#1f2a44"/>
  <path d="M28 60Q22 21 50 21t22 39q-7-4-6-21H34q1 17-6 21z" fill="#b5482a"/>
  <path d="M28 34q22-7 44 0v5q-22-7-44 0z" fill="#e3b94e"/>
  <path d="M63 26l5 8-5 8-5-8z" fill="#bfe8ef"/>
  <Eyes/>
  <path d="M38 44l6 1.5M62 44l-6 1.5M60 58v0"/>
  <path d="M44 62q3-4 6-1.5 3-2.5 6 1.5-6 7-12 0z" fill="#c42847" stroke="none"/>
  <path
    d="M38 78q-9-4-12 4-9 0-9 8-8 4-4 12-5 6 0 12h18q5-5 2-11 6-4 3-11 6-6 2-14zM62 78q9-4 12 4 9 0 9 8 8 4 4 12 5 6 0 12H69q-5-5-2-11-6-4-3-11-6-6-2-14z"
    fill="#f0a9bb"
  />
}

view Snipe() {
  <Bust skin="#f5d0b0" coat="#3f74ad"/>
  <path
    d="M20 90v24M30 84v30M70 84v30M80 90v24"
    stroke="#f6f0dc"
    stroke-width="3.5"
    stroke-linecap="butt"
  />
  <path d="M41 78l9 6 9-6-2 36H43z" fill="#fffdf6"/>
  <path d="M50 85l-10-5v10zl10-5v10z" fill="#c8452f"/>
  <path d="M31 46q-2-12 5-15h28q7 3 5 15l-5-9q-12 5-27 0z" fill="#dba844"/>
  <g transform="rotate(-9 50 30)">
    <path d="M33 30V15h34v15z" fill="#efd78f"/>
    <path d="M33 23h34v7H33z" fill="#c8452f"/>
    <path d="M21 29h58v4H21z" fill="#efd78f"/>
  </g>
  <Eyes/>
  <path d="M42 60q8 9 16-1z" fill="#fffdf6"/>
  <path d="M57 62l14 3" stroke="#fffdf6" stroke-width="2.6"/>
  <path class="smoke" d="M74 63q-3-5 2-9t0-9"/>
}

pub view Inspector() {
  <g class="inked">
    <path d="M28 62Q24 30 50 28t22 34q-22 8-44 0z" fill="#8d8a8c"/>
    <Bust skin="#e6bb98" coat="#c2a26b"/>
    <path d="M40 76l10 7 10-7-4 38H44z" fill="#a8322d"/>
    <path d="M39 73 26 86l10 7-4 6 13 15zM61 73l13 13-10 7 4 6-13 15z" fill="#d3b680"/>
    <path d="M29 38q-1-22 21-22t21 22z" fill="#2f5245"/>
    <path d="M29 31h42v6H29z" fill="#a8322d"/>
    <path d="M22 44q4-9 28-9t28 6q-28-3-56 3z" fill="#2f5245"/>
    <Eyes/>
    <path d="M45 63q6 2 11-2"/>
    <path d="M83 78l-5 26" stroke-width="4.5"/>
    <circle cx="86" cy="66" r="12" fill="#d9f3f599" stroke-width="2.6"/>
    <path d="M79 64q2-5 7-5" stroke="#fff"/>
    <circle cx="79" cy="99" r="6" fill="#e6bb98"/>
  </g>
}

pub view Butler() {
  <g class="inked">
    <Bust skin="#ecd3bd" coat="#23262b"/>
    <path d="M40 77l10 6 10-6-3 37H43z" fill="#fffdf6"/>
    <path d="M50 84l-8-4v8zl8-4v8z" fill="#23262b"/>
    <path d="M31 38q-3 14 4 26l4-8q-4-8-3-22zM69 38q3 14-4 26l-4-8q4-8 3-22z" fill="#9a9a9c"/>
    <path d="M39 47h7M54 47h7M39 41l7-1M54 40l7 1M45 64q5-3 10 0M50 96v0M50 104v0"/>
  </g>
}
