// Full Service Typing. This file lays out the page, and turns the keyboard's keys into the game's.
import ./counter { Counter }
import ./keyboard { Keyboard }
import ./phrase { Key, Letter }
import ./scene { Scene }
import ./station

view Page() {
  <main id="station" class="dark" tabindex="-1" on.keydown={hear(event)}>
    <Scene shift={station.shift}/>
    <div class="desk">
      if station.shift.stage == :serving {
        <Counter/>
        <Keyboard/>
      }
    </div>
  </main>
}

fn hear(event: KeyEvent) {
  if event.ctrl or event.meta or event.alt { return }

  // On a button, these two keys press that button.
  if (event.key == " " or event.key == "Enter") and not event.target_is_self { return }

  if event.key == "Enter" {
    // A key that's held down mustn't skip the receipt.
    if not event.repeat { go_on() }
  } else {
    station.press(key_named(event.key) else return)
  }

  event.prevent_default()
  Window.focus("station")
}

fn key_named(name: Str) -> Key? {
  match name {
    " " => :space
    "Backspace" => :backspace
    "Escape" => :clear
    else => if name.size == 1 { :letter(try Letter.of(name.lower_ascii()[0])) } else { none }
  }
}

fn go_on() {
  if station.shift.stage == :serving { station.ring_up() } else { station.move_on() }
}
