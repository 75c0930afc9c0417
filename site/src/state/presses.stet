// The path of a press, from where it lands to the one thing that it does.
//
// 1. `record` notes it, before any handler has heard it.
// 2. If it's a tap on a `Button` or the `Picture`, `settle_tap` fixes its deed. The browser sends a
//    finger's click to whatever is there when it lifts, and by then the rings may have moved.
// 3. If it's the second half of a double press, `land` spends it.
// 4. Its deed is carried out as it lifts from the `Picture`, or else by `finish`, in place of its
//    click. The mouse's click never strays, so that needs no settling, and goes on as usual.
import browser
import ../play/deed { Deed }
import ./acting
import ./double_presses { is_second_half }
import ./inspection

// A press that moves fewer pixels than this is a click, and not a drag.
const click_slack = 6.0

// Radians turned by a drag right across the picture.
const drag_turn = 1.8

data Press {
  pointer: Int,
  // This is on the clock of the browser's own events.
  landed: F64,
  dialog: Element?,
  deed: Deed? = none,
  // A spent press leaves nothing for its click to do.
  is_spent: Bool = false,
}

// Those since the last click. A stalled page hears several fingers land before the first one's.
var pending = List<Press>()

// These hear each event before any handler does, and so cover every dialog and all that's under it.
task listen {
  document.on_pointerdown(event => record(event), capture: true)
  document.on_mousedown(event => if deed_for(event) == :nothing { drop(event) }, capture: true)
  document.on_click(event => finish(event), capture: true)
  await until false
}

fn record(landing: browser.PointerEvent) {
  @pending.push(Press {
    pointer: landing.pointer_id,
    landed: landing.time_stamp,
    dialog: landing.target_element?.closest("dialog"),
  })
}

fn settle_tap(landing: PointerEvent, deed: Deed, acts_as_it_lifts: Bool = false) {
  if not landing.touch and not landing.pen { return }
  edit press = @pending[@pending.size - 1]
  press.deed = deed
  press.is_spent = acts_as_it_lifts
}

// The page's outermost element calls `land` and `lift`, since a test can set only a handler's
// clock.
pub fn land(event: PointerEvent) {
  if is_second_half(event) {
    @pending[@pending.size - 1].is_spent = true
  } else {
    double_presses.end()
  }
}

pub fn lift(event: PointerEvent) {
  if @pending.last()?.dialog is some(dialog) { double_presses.begin(event, dialog) }
}

fn finish(click: MouseEvent) {
  (settled, time) = (deed_for(click), click.time_stamp)
  if click.detail > 0 { @pending.retain(it => it.landed > time) }
  if settled is some(instead) {
    acting.carry_out(instead)
    drop(click)
  }
}

// What takes a click's place, if anything does.
fn deed_for(click: MouseEvent) -> Deed? {
  // A click that comes from a key has no count, and no press.
  if click.detail == 0 { return none }
  time = click.time_stamp
  press = try @pending.last_where(it => it.landed <= time)
  if press.is_spent or press.dialog?.is_connected == false { :nothing } else { press.deed }
}

fn drop(event: MouseEvent) {
  event.prevent_default()
  event.stop_propagation()
}

// A button that lies on the picture, such as a ring or a room of the plan.
pub view Button(deed: Deed, children: view(), ...button) {
  <button on.pointerdown={settle_tap(event, deed)} on.click={acting.carry_out(deed)} ...>
    children()
  </button>
}

// The thermal picture, where a press may turn out to be a drag.
pub view Picture(...canvas) {
  var held: Press? = none
  var moved = 0.0

  fn take_hold(event: PointerEvent) {
    settle_tap(event, inspection.deed_at(fractions(event)), acts_as_it_lifts: true)
    if event.button != 0 or is_second_half(event) { return }
    @held = @pending.last()
    @moved = 0.0
  }

  fn move(event: PointerEvent) {
    if not event.touch { inspection.aim_at(fractions(event)) }
    if @held?.pointer != event.id { return }
    @moved += event.dx.abs() + event.dy.abs()
    if @moved < click_slack { return }
    acting.carry_out(:look(-event.dx / event.width * drag_turn, event.dy / event.width * drag_turn))
  }

  fn let_go(event: PointerEvent) {
    press = @held else return
    if press.pointer != event.id { return }
    @held = none
    if @moved >= click_slack { return }
    inspection.aim_at(fractions(event))
    acting.carry_out(press.deed else inspection.deed_at(inspection.aim))
  }

  <canvas
    on.pointerdown={take_hold(event)}
    on.pointermove={move(event)}
    on.pointerup={let_go(event)}
    on.pointercancel={@held = none}
    ...
  ></canvas>
}

fn fractions(event: PointerEvent) -> (F64, F64) {
  ((event.x / event.width).clamp(0.0, 1.0), (event.y / event.height).clamp(0.0, 1.0))
}

// A finger moves a slider as it lands, so dropping a second half's click would be too late.
pub view Slider(position: Int, length: Int, on.slide: Int, ...input) {
  var is_second_half_down = false

  <input
    type="range"
    min="0"
    max={length}
    value={position}
    on.pointerdown={@is_second_half_down = event.touch and is_second_half(event)}
    on.pointerleave={@is_second_half_down = false}
    on.input={if not @is_second_half_down { on.slide(value) }}
    ...
  />
}
