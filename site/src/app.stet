// Full Service Typing. This file lays out the page, and turns the keyboard's keys into the game's.
import page
import widgets/tabs
import widgets/toasts
import ./checkout { Checkout }
import ./counter { Counter }
import ./fingers
import ./help { Help }
import ./keyboard { Keyboard }
import ./phrase { Key, Letter }
import ./scene { Scene }
import ./station
import ./summary { Summary }
import ./top_bar { TopBar }

view Page() {
  <main
    id="station"
    class="dark"
    tabindex="-1"
    on.keydown={hear(event)}
    on.pointerdown={fingers.land(event, none)}
    on.pointercancel={fingers.cancel()}
    on.touchend={fingers.lift(event)}
  >
    <TopBar/>
    // If the panel could take the focus, Space and Enter would stop typing after a click on it.
    // It's still handed the focus when a button inside it goes away, so it passes that on.
    <tabs.Panel id="modes" tabindex={none} on.focus={Window.focus("station")}>
      <Scene shift={station.shift}/>
      <Desk/>
    </tabs.Panel>
    if station.is_help_open { <Help on.close={station.set_help_open(false)}/> }
    <toasts.ToastList/>
  </main>
}

view Desk() {
  <div class="desk">
    match station.shift.stage {
      :serving => {
        <Counter/>
        <Keyboard/>
      }
      :paying => <Checkout shift={station.shift}/>
      :over => <Summary shift={station.shift}/>
    }
  </div>
}

fn hear(event: KeyEvent) {
  if event.ctrl or event.meta or event.alt { return }

  // Holding Enter down would ring up a car and then skip its receipt. Holding Esc would close the
  // help and then clear the phrase.
  if (event.key == "Enter" or event.key == "Escape") and event.repeat {
    event.prevent_default()
    return
  }

  // On a button, these two keys press that button.
  if (event.key == " " or event.key == "Enter") and is_for_a_control(event) { return }

  if event.key == "Enter" {
    go_on()
    event.prevent_default()
  } else if station.shift.stage == :serving and key_named(event.key) is some(key) {
    station.press(key)
    event.prevent_default()
    Window.focus("station")
  }
}

// Once the focused button is disabled, keys still come from near it, and press nothing.
fn is_for_a_control(event: KeyEvent) -> Bool {
  not event.target_is_self and page.exists(":focus:not(:disabled)")
}

fn key_named(name: Str) -> Key? {
  match name {
    " " => :space
    "Backspace" => :backspace
    "Escape" => :clear
    else => if name.size == 1 { :letter(try Letter.of(name.lower_ascii()[0])) } else { none }
  }
}

fn go_on() {
  if station.shift.stage == :serving { station.ring_up() } else { station.move_on() }
}
