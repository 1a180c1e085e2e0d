// Full Service Typing. This file lays out the page, and turns the keyboard's keys into the game's.
import ./checkout { Checkout }
import ./counter { Counter }
import ./keyboard { Keyboard }
import ./phrase { Key, Letter }
import ./scene { Scene }
import ./station

view Page() {
  <main id="station" class="dark" tabindex="-1" on.keydown={hear(event)}>
    <Scene shift={station.shift}/>
    <div class="desk">
      match station.shift.stage {
        :serving => {
          <Counter/>
          <Keyboard/>
        }
        :paying | :over => <Checkout shift={station.shift}/>
      }
    </div>
  </main>
}

fn hear(event: KeyEvent) {
  if event.ctrl or event.meta or event.alt { return }

  // Holding Enter down would ring up a car and then skip its receipt.
  if event.key == "Enter" and event.repeat {
    event.prevent_default()
    return
  }

  // On a button, these two keys press that button.
  if (event.key == " " or event.key == "Enter") and not event.target_is_self { return }

  if event.key == "Enter" {
    go_on()
  } else {
    station.press(key_named(event.key) else return)
    Window.focus("station")
  }

  event.prevent_default()
}

fn key_named(name: Str) -> Key? {
  match name {
    " " => :space
    "Backspace" => :backspace
    "Escape" => :clear
    else => if name.size == 1 { :letter(try Letter.of(name.lower_ascii()[0])) } else { none }
  }
}

fn go_on() {
  if station.shift.stage == :serving { station.ring_up() } else { station.move_on() }
}
