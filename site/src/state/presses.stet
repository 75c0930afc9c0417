// Keeps a press from acting on what wasn't there when she made it. The page's runtime guards only
// controls, and only while the page is quick.
import browser
import ../rules/rooms { Room }
import ../rules/things { Thing }
import ./inspection
import ./walk

// A double press's halves are at most this far apart, in milliseconds and in pixels.
const longest_gap = 500.0
const widest_gap = 30.0

// What a press's click does. The browser sends a finger's to whatever is there when it lifts, and
// by then the rings may have moved, or gone. So on the picture, that's settled as it lands.
pub type Outcome = as_usual | nothing | read(Thing) | read_footprint(Thing) | go_to(Room)

// `landed` is on the clock of the browser's own events.
data Press { landed: F64, dialog: Element?, outcome: Outcome = :as_usual }

// Those since the last click. A stalled page hears several fingers land before the first one's.
var pending = List<Press>()

// The end of the latest press in a dialog, which is a first half once that dialog has gone. Its
// time is when she made it, which on a slow page is well before it was heard.
data Half { time: F64, x: F64, y: F64, dialog: Element }

var first_half: Half? = none

// These hear each event before any handler does, and so cover every dialog and all that's under it.
task listen {
  document.on_pointerdown(event => record(event), capture: true)
  document.on_mousedown(event => if outcome_of(event) == :nothing { drop(event) }, capture: true)
  document.on_click(event => finish(event), capture: true)
  document.on_keydown(_ => forget_unless_closed(), capture: true)
  await until false
}

fn record(landing: MouseEvent) {
  @pending.push(Press {
    landed: landing.time_stamp,
    dialog: landing.target_element?.closest("dialog"),
  })
}

// If a key closes the dialog, then the press before it didn't.
fn forget_unless_closed() {
  if @first_half?.dialog.is_connected == true { @first_half = none }
}

// The page's outermost element calls `land` and `lift`, since a test can set only a handler's
// clock.
pub fn land(event: PointerEvent) {
  if is_second_half(event) { settle(:nothing) } else { @first_half = none }
}

pub fn lift(event: PointerEvent) {
  dialog = @pending.last()?.dialog else return
  @first_half = Half { time: event.time_stamp, x: event.client_x, y: event.client_y, dialog }
}

pub fn is_second_half(landing: PointerEvent) -> Bool {
  first = @first_half else return false
  not first.dialog.is_connected
    and landing.time_stamp - first.time <= longest_gap
    and (landing.client_x - first.x).hypot(landing.client_y - first.y) <= widest_gap
}

// Whatever is on the picture calls this as a press lands on it. A mouse's click never strays.
pub fn settle_tap(landing: PointerEvent, outcome: Outcome) {
  if is_tap(landing) { settle(outcome) }
}

pub fn is_tap(event: PointerEvent) -> Bool { event.touch or event.pen }

fn settle(outcome: Outcome) { @pending[@pending.size - 1].outcome = outcome }

fn outcome_of(event: MouseEvent) -> Outcome {
  // A click that comes from a key has no count, and no press.
  if event.detail == 0 { return :as_usual }
  time = event.time_stamp
  press = @pending.last_where(it => it.landed <= time) else return :as_usual
  if press.dialog?.is_connected == false { :nothing } else { press.outcome }
}

fn finish(click: MouseEvent) {
  (outcome, time) = (outcome_of(click), click.time_stamp)
  if click.detail > 0 { @pending.retain(it => it.landed > time) }
  match outcome {
    :as_usual => return
    :nothing => {}
    :read(thing) => inspection.read_thing(thing)
    :read_footprint(thing) => inspection.read_footprint(thing)
    :go_to(room) => walk.go_to_room(room)
  }

  drop(click)
}

fn drop(event: MouseEvent) {
  event.prevent_default()
  event.stop_propagation()
}
