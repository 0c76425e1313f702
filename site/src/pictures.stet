// Drawings of the things in the cupboard. The words beside each say the same, so they're hidden
// from screen readers.
import /src/catalog { Gear }

pub view GearPicture(gear: Gear) {
  <svg class="picture" viewBox="0 0 64 64" aria-hidden="true">
    match gear.kind {
      :recorder => <Recorder tape={gear.tape.color}/>
      :microphone => <Microphone tape={gear.tape.color}/>
    }
  </svg>
}

view Recorder(tape: Literal) {
  <rect class="metal" x="20" y="3" width="9" height="17" rx="3" transform="rotate(35 25 12)"/>
  <rect class="metal" x="35" y="3" width="9" height="17" rx="3" transform="rotate(-35 39 12)"/>
  <rect class="body" x="17" y="17" width="30" height="45" rx="5"/>
  <rect class="display" x="21" y="21" width="22" height="13" rx="2"/>
  <path class="line" d="M25 26v3M28.5 24v7M32 26.5v2M35.5 25v5M39 27v1"/>
  <circle cx="32" cy="41" r="3.5" fill="#ff5a4d"/>
  <rect class="tape" x="16" y="47" width="32" height="10" rx="1" fill={tape}/>
}

view Microphone(tape: Literal) {
  <path class="body" d="M25 27h14l-3 35h-8z"/>
  <circle class="metal" cx="32" cy="16" r="13"/>
  <path class="line" d="M21 12h22M20 19h24M28 5v22M36 5v22" opacity="0.45"/>
  <rect class="tape" x="23" y="35" width="18" height="12" rx="1" fill={tape}/>
}

pub view EnvelopePicture(number: Int) {
  <svg class="picture" viewBox="0 0 64 64" aria-hidden="true">
    <rect class="manila" x="3" y="10" width="58" height="44" rx="3"/>
    <path class="flap" d="M4 11l28 14 28-14z"/>
    <text x="32" y="39" font-size={if number < 1000 { "25" } else { "19" }}>
      "{number}"
    </text>
  </svg>
}

pub view CardPicture(number: Int) {
  <svg class="picture" viewBox="0 0 64 64" aria-hidden="true">
    <path class="body" d="M14 5h28l11 11v40a3 3 0 0 1-3 3H14a3 3 0 0 1-3-3V8a3 3 0 0 1 3-3z"/>
    <path class="pins" d="M18 9v7M24 9v7M30 9v7M36 9v7"/>
    <rect class="label" x="14" y="22" width="36" height="33" rx="2"/>
    <text x="32" y="39" font-size={if number < 100 { "26" } else { "18" }}>
      "{number}"
    </text>
  </svg>
}
