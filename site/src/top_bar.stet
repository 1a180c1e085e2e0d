// The bar along the top, which says how the shift is going.
import icons { Icon }
import widgets/tabs
import ./cars { Mode }
import ./shift { Shift, room_in_line }
import ./sound
import ./station
import ./wording

pub view TopBar() {
  // A click leaves the focus where it was, so that Space and Enter go on typing.
  <header class="top-bar" on.mousedown.prevent={}>
    <h1>"Full Service Typing"</h1>
    <tabs.Tabs
      id="modes"
      class="modes"
      aria-label="Mode"
      items={Mode.all}
      selected={station.shift.mode}
      on.select={station.switch_to(value)}
    >
      view label(mode) { {mode.title} }
    </tabs.Tabs>
    <p class="standing">
      <span>"Shift " <b>"{station.shift.number}"</b></span>
      <span>"Car " <b>{car_count(station.shift)}</b></span>
      <span>"Tips " <b>{wording.dollars(station.shift.tip_cents())}</b></span>
      if station.shift.mode == :rush {
        <span role="timer">"Next in " <b>"{station.shift.seconds_to_arrival()}s"</b></span>
      }
    </p>
    <p class="line-count" class.full={station.shift.line >= room_in_line}>
      "In line " <b>{wording.line_count(station.shift)}</b>
    </p>
    <div class="tools">
      <button class="ghost" on.click={station.set_help_open(true)}>"How to play"</button>
      <button
        class="ghost icon"
        aria-label="Sound"
        aria-pressed={sound.is_on}
        on.click={sound.toggle()}
      >
        <Icon name={if sound.is_on { icons.volume_2 } else { icons.volume_x }}/>
      </button>
    </div>
  </header>
}

fn car_count(shift: Shift) -> Text {
  current = shift.visit.car.place + 1
  if shift.mode.cars is some(total) { "{current} of {total}" } else { "{current}" }
}
