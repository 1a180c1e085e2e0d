// The station's sounds. Each attendant has a note, so a letter that's shared rings as a chord.
import browser
import storage
import ./crew { Attendant }

live setting = storage.slot("sound", false)
pub live is_on = @setting.value

// A browser allows sound only after a click or a key press, so this is made for the first note.
var audio: AudioContext? = none

pub fn toggle() {
  @setting.set(not @is_on)
  letter_taken_by(Attendant.all)
}

table pitch(attendant: Attendant) -> F64 {
  :mo  => 392.0
  :dot => 493.9
  :gus => 587.3
}

pub fn letter_taken_by(takers: [Attendant]) {
  if takers.is_empty() { play(196.0, seconds: 0.07) }
  for taker in takers { play(pitch(taker), seconds: 0.35) }
}

pub fn refusal() { play(110.0, seconds: 0.2) }

pub fn cash_register() {
  play(1318.5, seconds: 0.25)
  play(1760.0, seconds: 0.9, delay: 0.09)
}

pub fn horn() {
  for delay in [0.35, 0.55] {
    for frequency in [311.1, 370.0] { play(frequency, seconds: 0.3, delay: delay) }
  }
}

fn play(frequency: F64, seconds: F64, delay: F64 = 0.0) {
  if not @is_on { return }
  if @audio is none and window.supports("AudioContext") { @audio = AudioContext() }
  context = @audio else return
  start = context.current_time + delay
  tone = OscillatorNode(context, frequency: frequency, type: :triangle)
  volume = GainNode(context)
  volume.gain.set_value_at_time(0.1, start)
  volume.gain.exponential_ramp_to_value_at_time(0.001, start + seconds)
  tone.connect(volume)
  volume.connect(context.destination)
  tone.start(start)
  tone.stop(start + seconds)
}
