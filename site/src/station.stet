// The state of the page. The views read it, and change it only through the functions here.
import router
import storage
import tab
import ./address
import ./attempt { Attempt }
import ./cars { Mode, ShiftNumber }
import ./coach
import ./crew
import ./logbook { Logbook }
import ./phrase { Key }
import ./purchases { Offer, Purchases }
import ./shift { Move, Shift }
import ./sound
import ./wording

live logbook = storage.slot("logbook", Logbook {}, on.outside_change: follow_logbook())

var attempt = opening_attempt()
pub live shift = @attempt.shift
pub live is_linked = @attempt.is_linked()
pub live why_uncounted = @logbook.value.why_uncounted(@attempt)
pub live best_cents = @logbook.value.best_cents(@shift.mode)

// The guidance follows just the visit, so that a tick of the clock doesn't work it out again.
live visit = @shift.visit
pub live guidance = coach.guidance_for(@visit)

// The other mode's shift, which waits here with its clock stopped.
var set_aside: Attempt? = none

var bought = Purchases()

pub var is_help_open = false

// Why the last key did nothing.
pub var complaint: Text? = none

live is_ticking = @shift.is_clock_running() and not @is_help_open and tab.visible

// How much of the current second had been played at the last pause, and when play went on.
var part_second = 0s
var ticking_since: MonotonicTime? = none

fn opening_attempt() -> Attempt {
  (mode, number) = address.linked_shift() else return @logbook.value.resume(:day)
  @logbook.value.open_link(mode, number)
}

pub fn make(move: Move) {
  if move is :press(key) { press(key) } else { ring_up() }
}

pub fn press(key: Key) {
  // The shift gets this very key, once.
  claim Shift.press.calls.size == 1
  claim before Shift.press(_, pressed) { pressed == key }

  if @attempt.shift.press(key) is some(refusal) { return complain(wording.explain(refusal)) }
  @complaint = none
  stitches = crew.weave(@shift.visit.car.order, @shift.visit.phrase.words())
  if key is :letter(_) and stitches.last() is some(latest) { sound.letter_taken_by(latest.takers) }
}

fn complain(reason: Str) {
  @complaint = reason
  sound.refusal()
}

// These two go by when the button was pressed. A slow phone may get to the second half of a double
// click much later.
pub fn take_hint(pressed_at_ms: F64) {
  if not @bought.allow(Offer(:hint, @attempt), pressed_at_ms) { return }
  @attempt.shift.take_hint()
  save()
}

pub fn take_coaching(pressed_at_ms: F64) {
  if not @bought.allow(Offer(:coach, @attempt), pressed_at_ms) { return }
  @attempt.shift.take_coaching()
  save()
}

pub fn ring_up() {
  if @shift.stage != :serving { return }
  line = copy @shift.line
  if not @attempt.shift.ring_up() { return complain(wording.explain_staying(@shift.visit)) }
  @complaint = none
  save()
  if @shift.stage != :paying { return }
  sound.cash_register()
  if @shift.line > line { sound.horn() }
}

pub fn move_on() { @attempt.shift.move_on() }

// From a linked shift, this goes back to the player's own.
pub fn start_next_shift() {
  finished = copy @attempt
  start(@logbook.change(it => it.start_next(finished)))
}

pub fn repeat_shift() {
  finished = copy @attempt
  start(@logbook.change(it => it.start_again(finished)))
}

fn start(take next: Attempt) {
  show(next)
  if @shift.mode == :rush { @part_second = 0s }
}

pub fn switch_to(mode: Mode) {
  if mode == @shift.mode { return }
  next = @set_aside.take() else @logbook.value.resume(mode)
  @set_aside = @attempt
  show(next)
}

fn show(take next: Attempt) {
  @attempt = next
  @complaint = none
  update_address()
}

fn save() {
  record_attempt()

  // A tab that was frozen may only now have found out that it's behind. Once it has caught up, any
  // help that it has just bought for the same car still has to be saved.
  was_behind = @logbook.value.newer_than(@attempt) is not none
  follow_logbook()
  if was_behind { record_attempt() }
  update_address()
}

fn record_attempt() {
  latest = copy @attempt
  @attempt = @logbook.change(it => it.record(latest))
}

fn follow_logbook() {
  saved = @logbook.value
  if @set_aside is some(other) and saved.newer_than(other) is some(newer) { @set_aside = newer }
  if saved.newer_than(@attempt) is some(newer) { show(newer) }
}

// A reload follows the address, so that names a linked shift for as long as it's showing, or is
// this tab's day shift. A link to the player's own shift is dropped, before that shift is left
// behind.
fn update_address() {
  if @is_linked {
    router.replace(address.link_to(@shift))
  } else if @set_aside is some(other) and other.is_linked() and other.shift.mode == :day {
    router.replace(address.link_to(other.shift))
  } else if address.linked_shift() is not none {
    router.replace("?")
  }
}

pub fn set_help_open(is_open: Bool) { @is_help_open = is_open }

task keep_time {
  restart on @is_ticking

  if @ticking_since.take() is some(since) { @part_second += Clock.monotonic() - since }
  while @is_ticking {
    @ticking_since = Clock.monotonic()
    await sleep(max(1s - @part_second, 0s))
    @ticking_since = none
    @part_second = 0s
    pass_a_second()
  }
}

fn pass_a_second() {
  line = copy @shift.line
  @attempt.shift.pass_a_second()
  if @shift.line > line { sound.horn() }
}
