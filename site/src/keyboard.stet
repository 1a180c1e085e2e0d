// The keys on the screen. They're how a phone types, and for everyone they show which letters are
// wanted and which would be refused.
import icons { Icon }
import ./crew { Attendant }
import ./fingers
import ./phrase { Letter }
import ./shift { Move }
import ./station
import ./visit { cents_for_coach, cents_per_hint }
import ./wording

pub view Keyboard() {
  live phrase = station.shift.visit.phrase
  live possible = @phrase.accepted_letters()
  live coaching = station.shift.visit.coaching

  // A click leaves the focus where it was, so that Space and Enter go on typing.
  <div
    class="keyboard"
    class.coached={@coaching != :off}
    role="group"
    aria-label="Keyboard"
    on.mousedown.prevent={}
  >
    <div class="keys"><Letters letters="qwertyuiop" possible={@possible}/></div>
    <div class="keys"><Letters letters="asdfghjkl" possible={@possible}/></div>
    <div class="keys">
      <TypingKey
        move={:press(:clear)}
        class="broad"
        aria-label="Start over"
        title="Start over (Esc)"
      >
        <Icon name={icons.rotate_ccw}/>
      </TypingKey>
      <Letters letters="zxcvbnm" possible={@possible}/>
      <TypingKey move={:press(:backspace)} class="broad" aria-label="Backspace">
        <Icon name={icons.delete}/>
      </TypingKey>
    </div>
    <div class="keys">
      <button
        class="key action"
        disabled={not station.shift.visit.has_hint_left()}
        on.click={station.take_hint(event.time_stamp)}
      >
        "Hint −{cents_per_hint}¢"
      </button>
      <button
        class="key action"
        disabled={@coaching == :show_me}
        on.click={station.take_coaching(event.time_stamp)}
      >
        if @coaching == :off {
          "Coach −{cents_for_coach}¢"
        } else {
          <span>"Show me " <small>"−whole tip"</small></span>
        }
      </button>
      <TypingKey move={:press(:space)} class="bar">"Space"</TypingKey>
      <TypingKey move={:ring_up} class="action" class.ready={station.shift.visit.can_leave()}>
        "Ring up"
        <span class="enter"><Icon name={icons.corner_down_left}/></span>
      </TypingKey>
    </div>
  </div>
}

view Letters(letters: Str, possible: Set<u8>) {
  for letter in letters.bytes.filter_map(byte => Letter.of(byte)) {
    // Tab skips the letters, since someone who has that key has these too.
    <TypingKey
      move={:press(:letter(letter))}
      class.dead-end={not possible.has(letter)}
      tabindex="-1"
    >
      {wording.capital(letter)}
      <span class="pips">
        for attendant in Attendant.all if attendant.next_letter(station.shift.visit) == letter {
          <i class="crew-{attendant.name}"></i>
        }
      </span>
    </TypingKey>
  }
}

view TypingKey(move: Move, children: view(), ...button) {
  <button
    class="key"
    class.named={station.guidance?.move == move}
    ...
    on.click={station.make(move)}
    on.pointerdown={fingers.land(event, move)}
  >
    children()
  </button>
}
