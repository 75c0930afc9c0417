// Tells when a press is the second half of one that closed a dialog. The page's runtime guards only
// controls against that, and only while the page is quick.
import browser

// A double press's halves are at most this far apart, in milliseconds and in pixels.
const longest_gap = 500.0
const widest_gap = 30.0

// The end of the latest press in a dialog, which is a first half once that dialog has gone. Its
// time is when she made it, which on a slow page is well before it was heard.
data Half { time: F64, x: F64, y: F64, dialog: Element }

var first_half: Half? = none

pub fn begin(lifting: PointerEvent, dialog: Element) {
  @first_half = Half { time: lifting.time_stamp, x: lifting.client_x, y: lifting.client_y, dialog }
}

pub fn end() { @first_half = none }

// If a key closes the dialog, then the press before it didn't.
task end_at_a_key {
  document.on_keydown(_ => if @first_half?.dialog.is_connected == true { end() }, capture: true)
  await until false
}

pub fn is_second_half(landing: PointerEvent) -> Bool {
  first = @first_half else return false
  not first.dialog.is_connected
    and landing.time_stamp - first.time <= longest_gap
    and (landing.client_x - first.x).hypot(landing.client_y - first.y) <= widest_gap
}
