// The view through the thermal camera.
import browser
import ../play/deed { Deed }
import ../state/acting
import ../state/inspection
import ../state/presses
import ../state/walk
import ./overlays { Meter, Rings, Scale }
import ./screen { keep_painted }

// A press that moves fewer pixels than this is a click, and not a drag.
const click_slack = 6.0

// Radians turned by a drag right across the picture.
const drag_turn = 1.8

// A finger or a pen acts on the spot that it landed on, and the mouse on the one in its crosshair.
data Press { pointer: Int, touched: Deed?, moved: F64 = 0.0 }

pub view Viewfinder() {
  var press: Press? = none

  fn take_hold(event: PointerEvent) {
    // A tap here acts as it lifts, which leaves nothing for its click to do.
    presses.settle_tap(event, :nothing)
    if event.button != 0 or presses.is_second_half(event) { return }
    touched = if presses.is_tap(event) { some(inspection.deed_at(fractions(event))) } else { none }
    @press = Press { pointer: event.id, touched }
  }

  fn move(event: PointerEvent) {
    if not event.touch { inspection.aim_at(fractions(event)) }
    held = @press else return
    if event.id != held.pointer { return }
    moved = held.moved + event.dx.abs() + event.dy.abs()
    @press = Press { ..held, moved }
    if moved < click_slack { return }
    acting.carry_out(:look(-event.dx / event.width * drag_turn, event.dy / event.width * drag_turn))
  }

  fn let_go(event: PointerEvent) {
    held = @press else return
    if event.id != held.pointer { return }
    @press = none
    if held.moved >= click_slack { return }
    inspection.aim_at(fractions(event))
    acting.carry_out(held.touched else inspection.deed_at(inspection.aim))
  }

  <div id="viewfinder" class="viewfinder" on.pointerleave={inspection.aim_ahead()}>
    <canvas
      role="img"
      aria-label="The thermal view of the {walk.walker.room().label}"
      on.mount={await keep_painted(element)}
      on.pointerdown={take_hold(event)}
      on.pointermove={move(event)}
      on.pointerup={let_go(event)}
      on.pointercancel={@press = none}
    ></canvas>
    <Meter/>
    <Rings/>
    <Scale/>
  </div>
}

fn fractions(event: PointerEvent) -> (F64, F64) {
  ((event.x / event.width).clamp(0.0, 1.0), (event.y / event.height).clamp(0.0, 1.0))
}
