// The parts of the picture that stand still. The sky and the ground run far past the picture's
// edges, so that they fill a window of any shape.
import ./shift { Shift, room_in_line }
import ./wording

pub view Desert() {
  <defs>
    <linearGradient id="sky" gradientUnits="userSpaceOnUse" x1="0" y1="-20" x2="0" y2="260">
      <stop class="sky-high" offset="0"/>
      <stop class="sky-middle" offset="0.6"/>
      <stop class="sky-low" offset="1"/>
    </linearGradient>
  </defs>
  <rect fill="url(#sky)" x="-2000" y="-600" width="5400" height="880"/>
  <circle class="sun" cx="1190" cy="96" r="46"/>
  <path
    class="cloud"
    d="M40 70h120M75 54h60M1040 128h130M1075 112h64M1290 60h110M1320 44h50M-260 110h140"
  />
  for x in [-1400, 0, 1400] {
    <g transform="translate({x} 0)">
      <path
        class="mesas far"
        d="M0 270V226l60-8 22-52h96l18 46 150 22 110-10 16-40h70l22 44 250 6 70-14 20-58h58l8 20h50l22 50 170 8 40-12 14-36h62l16 34 56 2V270z"
      />
      <path class="mesas near" d="M0 272V250q160-26 350-4t370-2 340 4 340 2V272z"/>
    </g>
  }
  <rect class="sand" x="-2000" y="264" width="5400" height="30"/>
  <Cactus x={-70} size={1.1}/>
  <Cactus x={1075} size={0.7}/>
  <Cactus x={1345} size={1.0}/>
  <rect class="asphalt" x="-2000" y="286" width="5400" height="200"/>
  <rect class="curb" x="-2000" y="283" width="5400" height="5"/>
}

view Cactus(x: Int, size: F64) {
  <path
    class="cactus"
    transform="translate({x} 274) scale({size})"
    d="M0 0v-78M0-28h-12q-8 0-8-8v-20M0-40h12q8 0 8-8v-16"
  />
}

pub view Office(is_open: Bool) {
  <g transform="translate(56 288)">
    <rect class="wall" y="-128" width="220" height="128"/>
    <rect class="trim" y="-22" width="220" height="22"/>
    <path class="trim" d="M-14-142h248l-8 18H-6z"/>
    <rect class="pane" x="18" y="-104" width="118" height="68" rx="5"/>
    <text class="open" x="77" y="-61">
      if is_open { "OPEN" } else { "CLOSED" }
    </text>
    <rect class="door" x="154" y="-104" width="48" height="104" rx="3"/>
    <rect class="pane" x="162" y="-96" width="32" height="46" rx="3"/>
    <circle class="wall" cx="163" cy="-40" r="3"/>
  </g>
}

pub view Canopy() {
  <path class="glow" d="M340 104h440l70 262H270z"/>
  <path class="post" d="M402 300l-18-200h26zM718 300l-8-200h26z"/>
  <rect class="curb" x="366" y="292" width="388" height="12" rx="6"/>
  <Pump x={500}/>
  <Pump x={620}/>
  <path class="wall" d="M286 76h548l-26 30H312z"/>
  <path class="trim" d="M295 86h530l-8 9H303z"/>
  <rect class="signboard" x="410" y="16" width="300" height="62" rx="31"/>
  <text class="sign" x="560" y="59">"Full Service"</text>
}

view Pump(x: Int) {
  <g transform="translate({x} 293)">
    <rect class="pump" x="-23" y="-132" width="46" height="132" rx="12"/>
    <rect class="wall" x="-15" y="-120" width="30" height="30" rx="4"/>
    <path class="dial" d="M-9-110h18M-9-100h18"/>
    <circle class="globe" cy="-147" r="15"/>
    <path class="trim" d="M0-156l3 6 6 1-5 4 2 6-6-3-6 3 2-6-5-4 6-1z"/>
  </g>
}

pub view LineSign(shift: Shift) {
  <g class="line-sign" class.full={shift.line >= room_in_line} transform="translate(940 286)">
    <rect class="post" x="-4" y="-110" width="8" height="110"/>
    <rect class="signboard" x="-62" y="-186" width="124" height="84" rx="12"/>
    <text class="caption" y="-160">"IN LINE"</text>
    <text class="count" class.jammed={shift.is_gridlocked()} y="-120">
      {wording.line_count(shift)}
    </text>
  </g>
}

// This hangs under the line's sign.
pub view ClockSign(seconds: Int) {
  <g class="clock-sign" class.full={seconds <= 5} transform="translate(940 286)">
    <rect class="signboard" x="-62" y="-95" width="124" height="40" rx="12"/>
    <text class="caption" x="-25" y="-69">"NEXT"</text>
    <text class="seconds" x="29" y="-67">"{seconds}s"</text>
  </g>
}
