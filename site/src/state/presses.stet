// Keeps a press from acting on what wasn't there when she made it. The page's runtime guards only
// controls, and only while the page is quick.
import browser
import ../play/deed { Deed }
import ./acting

// A double press's halves are at most this far apart, in milliseconds and in pixels.
const longest_gap = 500.0
const widest_gap = 30.0

// `landed` is on the clock of the browser's own events. The browser sends a finger's click to
// whatever is there when it lifts, and by then the rings may have moved, or gone. So on the
// picture, `deed` is settled as it lands, and takes the click's place.
data Press { landed: F64, dialog: Element?, deed: Deed? = none }

// Those since the last click. A stalled page hears several fingers land before the first one's.
var pending = List<Press>()

// The end of the latest press in a dialog, which is a first half once that dialog has gone. Its
// time is when she made it, which on a slow page is well before it was heard.
data Half { time: F64, x: F64, y: F64, dialog: Element }

var first_half: Half? = none

// These hear each event before any handler does, and so cover every dialog and all that's under it.
task listen {
  document.on_pointerdown(event => record(event), capture: true)
  document.on_mousedown(event => if deed_of(event) == :nothing { drop(event) }, capture: true)
  document.on_click(event => finish(event), capture: true)
  document.on_keydown(_ => forget_unless_closed(), capture: true)
  await until false
}

fn record(landing: MouseEvent) {
  @pending.push(Press {
    landed: landing.time_stamp,
    dialog: landing.target_element?.closest("dialog"),
  })
}

// If a key closes the dialog, then the press before it didn't.
fn forget_unless_closed() {
  if @first_half?.dialog.is_connected == true { @first_half = none }
}

// The page's outermost element calls `land` and `lift`, since a test can set only a handler's
// clock.
pub fn land(event: PointerEvent) {
  if is_second_half(event) { settle(:nothing) } else { @first_half = none }
}

pub fn lift(event: PointerEvent) {
  dialog = @pending.last()?.dialog else return
  @first_half = Half { time: event.time_stamp, x: event.client_x, y: event.client_y, dialog }
}

pub fn is_second_half(landing: PointerEvent) -> Bool {
  first = @first_half else return false
  not first.dialog.is_connected
    and landing.time_stamp - first.time <= longest_gap
    and (landing.client_x - first.x).hypot(landing.client_y - first.y) <= widest_gap
}

// Whatever is on the picture calls this as a press lands on it. A mouse's click never strays.
pub fn settle_tap(landing: PointerEvent, deed: Deed) {
  if is_tap(landing) { settle(deed) }
}

pub fn is_tap(event: PointerEvent) -> Bool { event.touch or event.pen }

fn settle(deed: Deed) { @pending[@pending.size - 1].deed = deed }

fn deed_of(event: MouseEvent) -> Deed? {
  // A click that comes from a key has no count, and no press.
  if event.detail == 0 { return none }
  time = event.time_stamp
  press = @pending.last_where(it => it.landed <= time) else return none
  if press.dialog?.is_connected == false { :nothing } else { press.deed }
}

fn finish(click: MouseEvent) {
  (settled, time) = (deed_of(click), click.time_stamp)
  if click.detail > 0 { @pending.retain(it => it.landed > time) }
  acting.carry_out(settled else return)
  drop(click)
}

fn drop(event: MouseEvent) {
  event.prevent_default()
  event.stop_propagation()
}
