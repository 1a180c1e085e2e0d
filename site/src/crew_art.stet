// An attendant, who hops at each letter that they take and calls out the next one that they need.
import ./crew { Attendant }
import ./shift { Shift }
import ./wording

// Mo stands at the hood, Dot between the wheels, and Gus at the back. Gus faces left.
table post(attendant: Attendant) -> (Int, Int) {
  :mo  => (352, 1)
  :dot => (566, 1)
  :gus => (766, -1)
}

pub view AttendantArt(attendant: Attendant, shift: Shift) {
  live done = shift.visit.phrase.progress(attendant.job(shift.visit.car.order))
  live next = attendant.next_letter(shift.visit)

  (x, facing) = post(attendant)

  <g class="attendant crew-{attendant.name}" transform="translate({x} 372)">
    <ellipse class="shadow" rx="26" ry="5"/>
    // A new key starts the hop again.
    <g key={@done} class.hopping={@done > 0}>
      <g transform="scale({facing} 1)">
        <Figure attendant={attendant} is_waving={@next is none}/>
      </g>
    </g>
    if shift.stage == :serving { <Bubble letter={@next}/> }
  </g>
}

view Figure(attendant: Attendant, is_waving: Bool) {
  <path class="trousers" d="M-8-44V-6M8-44V-6"/>
  <path class="shoes" d="M-10-3h6M6-3h9"/>
  <g class="free-arm" class.waving={is_waving}>
    <path class="sleeve" d="M-13-74l-9 24"/>
    <circle class="skin" cx="-23" cy="-46" r="5"/>
  </g>
  <rect class="shirt" x="-17" y="-83" width="34" height="44" rx="11"/>
  <path class="belt" d="M-17-43h34"/>
  <path class="dark" d="M-6-81v9l12-9v9z"/>
  <g class="working-arm">
    <path class="sleeve" d="M13-74l17 15"/>
    <g transform="translate(34 -56)"><Tool attendant={attendant}/></g>
    <circle class="skin" cx="34" cy="-56" r="5"/>
  </g>
  <Head attendant={attendant}/>
}

view Head(attendant: Attendant) {
  if attendant == :dot { <path class="hair" d="M-8-108q-22-4-20 22 12-2 14-12z"/> }
  <circle class="skin" cy="-98" r="16"/>
  <circle class="dark" cx="-1" cy="-99" r="2"/>
  <circle class="dark" cx="9" cy="-99" r="2"/>
  if attendant == :gus {
    <path class="mustache" d="M-4-90q8-8 17 0-8 3-17 0z"/>
  } else {
    <path class="smile" d="M-1-91q5 4 10 0"/>
  }
  <path class="shirt" d="M-17-105q-1-17 17-16 17 0 17 16z"/>
  <path class="belt" d="M-16-105h40"/>
}

view Tool(attendant: Attendant) {
  match attendant {
    :mo => <path class="tool" d="M2-6h18v5l16-14 2 2-18 22v5H2z"/>
    :dot => <path class="tool" d="M-5 5L9-11a9 9 0 0 1 10-12l-4 7 5 4 6-5a9 9 0 0 1-12 10L0 9z"/>
    :gus => {
      <path class="handle" d="M-11 14q11-28 22 0"/>
      <path class="tool" d="M-13 12h26l-4 22H-9z"/>
    }
  }
}

view Bubble(letter: u8?) {
  <g class="bubble" transform="translate(0 -156)">
    <path d="M-11-23h22a12 12 0 0 1 12 12v20a12 12 0 0 1-12 12H7l-7 9-7-9h-4a12 12 0 0 1-12-12v-20a12 12 0 0 1 12-12z"/>
    if letter is some(wanted) {
      <text y="10">{wording.capital(wanted)}</text>
    } else {
      <path class="tick" d="M-10 0l7 7 13-15"/>
    }
  </g>
}
