// A car, drawn facing left, with the origin on the ground under its middle.
import ./cars { Look, Model }

table roof(model: Model) -> Str {
  :sedan  => "M-60-62l26-40q4-5 14-5h64q10 0 16 7l28 38z"
  :pickup => "M-62-62l18-44q3-6 12-6h48q10 0 10 10v40z"
  :wagon  => "M-62-62l24-40q4-5 14-5h124q10 0 14 8l12 37z"
  :van    => "M-122-58l14-52q4-12 20-12h196q20 0 20 20v44z"
  :coupe  => "M-56-62q16-42 56-42 56 0 114 42z"
}

table windows(model: Model) -> Str {
  :sedan  => "M-46-68l20-31H6v31zM14-68v-31h34l23 31z"
  :pickup => "M-49-68l14-35h52v35z"
  :wagon  => "M-48-68l19-31H4v31zM12-68v-31h44v31zM64-68v-31h40l10 31z"
  :van    => "M-108-76l10-35h50v35zM-38-76v-35h44v35zM14-76v-35h44v35zM66-76v-35h48v35z"
  :coupe  => "M-43-68q14-28 43-28h8v28zM16-68v-27q34 5 64 27z"
}

table body(model: Model) -> Str {
  :sedan  => "M-128-22q-6-32 12-38l56-6H88l44-12q2 34-4 56z"
  :pickup => "M-128-22q-4-42 20-45H26v5h4v-8h98v48z"
  :wagon  => "M-128-22q-6-34 12-40l54-4h188q6 22 2 44z"
  :van    => "M-128-22q-2-30 8-46h248v46z"
  :coupe  => "M-128-22q-6-36 30-42l42-2H96q36 8 32 44z"
}

// Where the driver's head is.
table seat(model: Model) -> Int {
  :van => -72
  else => -12
}

pub view CarArt(look: Look) {
  <g class="car paint-{look.paint.name}">
    <ellipse class="shadow" rx="138" ry="8"/>
    <path class="roof" d={roof(look.model)}/>
    <path class="glass" d={windows(look.model)}/>
    <g transform="translate({seat(look.model)} {if look.model == :van { -8 } else { 0 }})">
      <path class="driver" d="M-13-67q2-8 8-9a9 9 0 1 1 10 0q6 1 8 9z"/>
    </g>
    <path class="body" d={body(look.model)}/>
    <path class="stripe" d="M-106-52H112"/>
    <ellipse class="headlamp" cx="-125" cy="-48" rx="5" ry="8"/>
    <rect class="tail-lamp" x="124" y="-56" width="7" height="12" rx="3"/>
    <path class="bumpers" d="M-134-25h24M110-25h24"/>
    for x in [-76, 76] {
      <g transform="translate({x} -22)">
        <path class="wheel-well" d="M-28 0a28 28 0 0 1 56 0z"/>
        <circle class="tire" r="22"/>
        <circle class="whitewall" r="14"/>
        <circle class="hubcap" r="8"/>
      </g>
    }
  </g>
}
