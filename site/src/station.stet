// The state of the page. The views read it, and change it only through the functions here.
import ./cars { Mode }
import ./phrase { Key }
import ./shift { Shift }
import ./wording

pub var shift = Shift(:day, 1)

// The other mode's shift, which waits here with its clock stopped.
var set_aside: Shift? = none

// Why the last key did nothing.
pub var complaint: Text? = none

pub fn press(key: Key) {
  @complaint = @shift.press(key).map(refusal => wording.explain(refusal))
}

pub fn take_hint() { @shift.take_hint() }

pub fn ring_up() {
  if @shift.stage != :serving { return }
  @complaint = if @shift.ring_up() { none } else { wording.explain_staying(@shift.visit) }
}

pub fn move_on() { @shift.move_on() }

pub fn start_next_shift() { show(Shift(@shift.mode, cars.number_after(@shift.number))) }

pub fn repeat_shift() { show(Shift(@shift.mode, @shift.number)) }

pub fn switch_to(mode: Mode) {
  if mode == @shift.mode { return }
  next = @set_aside.take() else Shift(mode, 1)
  @set_aside = @shift
  show(next)
}

fn show(take next: Shift) {
  @shift = next
  @complaint = none
}

task keep_time {
  run while @shift.is_clock_running()

  loop {
    await sleep(1s)
    if Window.is_visible() { @shift.pass_a_second() }
  }
}
