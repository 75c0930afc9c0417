// The view through the thermal camera.
import browser
import ../picture/camera { Camera }
import ../picture/thermal { Imager }
import ../state/game
import ../state/walk
import ./screen { Screen }

// The picture is coarse while she moves, and sharpens when she stops.
const moving_width = 480
const still_width = 1280
const settling_time = 200ms

// A press that moves fewer pixels than this is a click, and not a drag.
const click_slack = 6.0

// Radians turned by a drag right across the picture.
const drag_turn = 1.8

data Press { pointer: Int, moved: F64 = 0.0 }

pub view Viewfinder() {
  var press: Press? = none

  fn drag(event: PointerEvent) {
    held = @press else return
    if event.id != held.pointer { return }
    moved = held.moved + event.dx.abs() + event.dy.abs()
    @press = Press { ..held, moved }
    if moved < click_slack { return }
    walk.look(-event.dx / event.width * drag_turn, event.dy / event.width * drag_turn)
  }

  <div class="viewfinder">
    <canvas
      role="img"
      aria-label="The thermal view of the {walk.walker.room().label}"
      on.mount={await keep_painted(element)}
      on.pointerdown={if event.button == 0 { @press = Press { pointer: event.id } }}
      on.pointermove={drag(event)}
      on.pointerup={@press = none}
      on.pointercancel={@press = none}
    ></canvas>
  </div>
}

fn keep_painted(canvas: HTMLCanvasElement) {
  var imager = Imager(game.heat), coarse = Screen(moving_width), fine = Screen(still_width)
  loop {
    camera = walk.camera
    coarse.show(canvas, edit imager, camera)
    if await stays_still(camera) {
      fine.show(canvas, edit imager, camera)
      await until walk.camera != camera
    }
  }
}

fn stays_still(camera: Camera) -> Bool {
  since = Clock.monotonic()
  while Clock.monotonic() - since < settling_time {
    _ = await Window.next_frame()
    if walk.camera != camera { return false }
  }

  true
}
