// Fingers on the typing keys. These don't go by clicks, since a browser sends none for touches that
// overlap, and may send none for a long one, or for the tap that follows an overlap.
import browser
import ./shift { Move }
import ./station

const double_tap_ms = 500.0
const double_tap_pixels = 25.0

// When and where a finger went down, and the button that was there.
data Landing { at_ms: F64, x: F64, y: F64, button: Element? }

var latest: Landing? = none

// A finger that's alone on the screen hasn't pressed its key yet, since it may be going to scroll.
var waiting: Move? = none

// Whether the fingers that are down are dealt with here, and so mustn't click as well.
var is_handled = false

// A pointer has gone down, on the key for this move or elsewhere. A mouse or a pen goes on to
// click.
pub fn land(event: PointerEvent, move: Move?) {
  @is_handled = event.touch
  if not event.touch { return }
  event.stop_propagation()
  (x, y) = (event.client_x, event.client_y)
  landing = Landing { at_ms: event.time_stamp, x, y, button: button_at(x, y) }
  if @latest is some(earlier) and landing.is_unseen_after(earlier) { return cancel() }
  @latest = landing

  if is_alone(event) {
    @waiting = move
    @is_handled = move is not none
  } else {
    press_waiting()
    if move is some(next) { station.make(next) }
  }
}

pub fn lift(event: BasicEvent) {
  // The end of a scroll can't be prevented, and has no click.
  if @is_handled and browser.event_of(event.handle)?.cancelable == true { event.prevent_default() }
  press_waiting()
}

// The touch was a scroll, or was interrupted.
pub fn cancel() { @waiting = none }

fn press_waiting() {
  if @waiting.take() is some(move) { station.make(move) }
}

fn is_alone(event: PointerEvent) -> Bool {
  browser.event_of(event.handle)?.as<browser.PointerEvent>()?.is_primary == true
}

fn button_at(x: F64, y: F64) -> Element? { document.element_from_point(x, y)?.closest("button") }

// Whether this is the second half of a double tap, whose first half put another button in its
// place, as Next car does. Stet drops that by itself only if both halves are clicks.
fn Landing.is_unseen_after(self, first: Landing) -> Bool {
  was = first.button else return false
  is_replaced = not was.is_connected or button_at(first.x, first.y)?.is_same_node(was) == false
  is_replaced
    and @at_ms - first.at_ms < double_tap_ms
    and max((@x - first.x).abs(), (@y - first.y).abs()) < double_tap_pixels
}
