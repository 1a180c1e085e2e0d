// Fingers on the typing keys. These don't go by clicks, since a browser sends none for touches that
// overlap, and may send none for a long one, or for the tap that follows an overlap.
import browser
import ./coach { Move }
import ./shift { Stage }
import ./station

const double_tap_ms = 500.0
const double_tap_pixels = 25.0

// When and where a finger went down, and what the desk was showing.
data Landing { at_ms: F64, x: F64, y: F64, stage: Stage }

var latest: Landing? = none

// A finger that's alone on the screen hasn't pressed its key yet, since it may be going to scroll.
var waiting: Move? = none

// Whether the fingers that are down are dealt with here, and so mustn't click as well.
var is_handled = false

// A pointer has gone down, on the key for this move or elsewhere. A mouse or a pen goes on to
// click.
pub fn land(event: PointerEvent, move: Move?) {
  @is_handled = event.touch
  if not event.touch { return }
  event.stop_propagation()
  (x, y) = (event.client_x, event.client_y)
  landing = Landing { at_ms: event.time_stamp, x, y, stage: station.shift.stage }
  if @latest is some(earlier) and landing.is_unseen_after(earlier) { return cancel() }
  @latest = landing

  if is_alone(event) {
    @waiting = move
    @is_handled = move is not none
  } else {
    press_waiting()
    if move is some(next) { station.make(next) }
  }
}

pub fn lift(event: BasicEvent) {
  // The end of a scroll can't be prevented, and has no click.
  if @is_handled and browser.event_of(event.handle)?.cancelable == true { event.prevent_default() }
  press_waiting()
}

// The touch was a scroll, or was interrupted.
pub fn cancel() { @waiting = none }

fn press_waiting() {
  if @waiting.take() is some(move) { station.make(move) }
}

fn is_alone(event: PointerEvent) -> Bool {
  browser.event_of(event.handle)?.as<browser.PointerEvent>()?.is_primary == true
}

// Whether this is the second half of a double tap, whose first half put something else in its
// place, as Ring up and Next car do. Stet drops that by itself only if both halves are clicks.
fn Landing.is_unseen_after(self, first: Landing) -> Bool {
  @stage != first.stage
    and @at_ms - first.at_ms < double_tap_ms
    and max((@x - first.x).abs(), (@y - first.y).abs()) < double_tap_pixels
}
