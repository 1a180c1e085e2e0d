// The state of the page. The views read it, and change it only through the functions here.
import router
import storage
import tab
import ./cars { Mode, ShiftNumber }
import ./crew
import ./logbook { Logbook }
import ./phrase { Key }
import ./share
import ./shift { Shift }
import ./sound
import ./wording

live logbook = storage.slot("logbook", Logbook {})

pub var shift = opening_shift()
pub live best_cents = @logbook.value.best_cents(@shift.mode)

// The other mode's shift, which waits here with its clock stopped.
var set_aside: Shift? = none

pub var is_help_open = false

// Why the last key did nothing.
pub var complaint: Text? = none

live is_ticking = @shift.is_clock_running() and not @is_help_open and tab.visible

// How much of the current second had been played at the last pause, and when play went on.
var part_second = 0s
var ticking_since: MonotonicTime? = none

fn opening_shift() -> Shift {
  saved = @logbook.value
  (mode, number) = share.linked_shift() else return saved.resume(:day)
  if mode == :day and number == saved.day_number { saved.resume(:day) } else { Shift(mode, number) }
}

pub fn press(key: Key) {
  // The shift gets this very key, once.
  claim Shift.press.calls.size == 1
  claim before Shift.press(_, pressed) { pressed == key }

  if @shift.press(key) is some(refusal) { return complain(wording.explain(refusal)) }
  @complaint = none
  stitches = crew.weave(@shift.visit.car.order, @shift.visit.phrase.words())
  if key is :letter(_) and stitches.last() is some(latest) { sound.letter_taken_by(latest.takers) }
}

fn complain(reason: Str) {
  @complaint = reason
  sound.refusal()
}

pub fn take_hint() { @shift.take_hint() }

pub fn ring_up() {
  if @shift.stage != :serving { return }
  line = copy @shift.line
  if not @shift.ring_up() { return complain(wording.explain_staying(@shift.visit)) }
  @complaint = none
  save()
  sound.cash_register()
  if @shift.line > line { sound.horn() }
}

pub fn move_on() { @shift.move_on() }

pub fn start_next_shift() { start(cars.number_after(@shift.number)) }

pub fn repeat_shift() { start(@shift.number) }

fn start(number: ShiftNumber) {
  show(Shift(@shift.mode, number))
  if @shift.mode == :rush { @part_second = 0s }
  save()
}

pub fn switch_to(mode: Mode) {
  if mode == @shift.mode { return }
  next = @set_aside.take() else @logbook.value.resume(mode)
  @set_aside = @shift
  show(next)
}

fn show(take next: Shift) {
  @shift = next
  @complaint = none
}

fn save() {
  latest = copy @shift
  @logbook.change(it => it.record(latest))

  // From here on, a reload should follow the logbook and not the link.
  if share.linked_shift() is not none { router.replace("?") }
}

pub fn set_help_open(is_open: Bool) { @is_help_open = is_open }

task keep_time {
  restart on @is_ticking

  if @ticking_since.take() is some(since) { @part_second += Clock.monotonic() - since }
  while @is_ticking {
    @ticking_since = Clock.monotonic()
    await sleep(max(1s - @part_second, 0s))
    @ticking_since = none
    @part_second = 0s
    pass_a_second()
  }
}

fn pass_a_second() {
  line = copy @shift.line
  @shift.pass_a_second()
  if @shift.line > line { sound.horn() }
}
