// Keeps a press from acting on what wasn't there when she made it. The page's runtime guards only
// controls, and only while the page is quick.
import browser

// A double press's halves are at most this far apart, in milliseconds and in pixels.
const longest_gap = 500.0
const widest_gap = 30.0

// A stalled page hears several fingers land before it hears the first one's click.
const presses_kept = 20

// `landed` is on the clock of the browser's own events. If it `is_spent`, its click does nothing.
data Press { landed: F64, dialog: Element?, is_spent: Bool = false }

var recent = List<Press>()

// The end of the latest press in a dialog, which is a first half once that dialog has gone. Its
// time is when she made it, which on a slow page is well before it was heard.
data Half { time: F64, x: F64, y: F64, dialog: Element }

var first_half: Half? = none

// These hear each event before any handler does, and so cover every dialog and all that's under it.
task listen {
  window.on_pointerdown(event => record(event), capture: true)
  window.on_mousedown(event => drop_if_stray(event), capture: true)
  window.on_click(event => drop_if_stray(event), capture: true)
  window.on_keydown(_ => forget_unless_closed(), capture: true)
  await until false
}

fn record(landing: MouseEvent) {
  if @recent.size == presses_kept { _ = @recent.remove(0) }
  @recent.push(Press { landed: landing.time_stamp, dialog: landing.target_element?.closest("dialog") })
}

// If a key closes the dialog, then the press before it didn't.
fn forget_unless_closed() {
  if @first_half?.dialog.is_connected == true { @first_half = none }
}

// The page's outermost element calls `land` and `lift`, since a test can set only a handler's clock.
pub fn land(event: PointerEvent) {
  if is_second_half(event) { @recent[@recent.size - 1].is_spent = true }
}

pub fn lift(event: PointerEvent) {
  dialog = @recent.last()?.dialog else return
  @first_half = Half { time: event.time_stamp, x: event.client_x, y: event.client_y, dialog }
}

pub fn is_second_half(landing: PointerEvent) -> Bool {
  first = @first_half else return false
  not first.dialog.is_connected
    and landing.time_stamp - first.time <= longest_gap
    and (landing.client_x - first.x).hypot(landing.client_y - first.y) <= widest_gap
}

// A click that comes from a key has no count, and no press.
fn press_behind(event: MouseEvent) -> Press? {
  time = event.time_stamp
  if event.detail == 0 { none } else { @recent.last_where(it => it.landed <= time) }
}

fn drop_if_stray(event: MouseEvent) {
  press = press_behind(event) else return
  if press.is_spent or press.dialog?.is_connected == false {
    event.prevent_default()
    event.stop_propagation()
  }
}
