// The state of the page. The views read it, and change it only through the functions here.
import ./cars
import ./phrase { Key }
import ./shift { Shift }
import ./wording

pub var shift = Shift(:day, 1)

// Why the last key did nothing.
pub var complaint: Text? = none

pub fn press(key: Key) {
  @complaint = @shift.press(key).map(refusal => wording.explain(refusal))
}

pub fn take_hint() { @shift.take_hint() }

pub fn ring_up() {
  if @shift.stage != :serving { return }
  @complaint = if @shift.ring_up() { none } else { wording.explain_staying(@shift.visit) }
}

pub fn move_on() { @shift.move_on() }

pub fn start_next_shift() {
  @shift = Shift(@shift.mode, cars.number_after(@shift.number))
}

pub fn repeat_shift() { @shift = Shift(@shift.mode, @shift.number) }
