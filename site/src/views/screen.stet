// Puts thermal pictures on a canvas.
import browser
import ../picture/camera { Camera, aspect }
import ../picture/frame { Frame }
import ../picture/thermal { Imager }
import ../state/game
import ../state/walk

// The picture is coarse while she moves, and sharpens when she stops.
const moving_width = 480
const still_width = 1280
const settling_time = 200ms

const photo_width = 400

// The memory for pictures of one size, which is kept from one to the next.
pub type Screen { frame: Frame, pixels: List<u8> }

pub fn Screen.new(width: Int) -> Screen {
  height = (F64(width) / aspect).round().to_int_clamped(1, width)
  Screen { frame: Frame(width, height), pixels: List.filled(width * height * 4, u8(0)) }
}

pub fn Screen.show(edit self, canvas: HTMLCanvasElement, edit imager: Imager, camera: Camera) {
  pen = canvas.get_context("2d") else return
  imager.look(edit @frame, camera)
  imager.paint(edit @pixels, @frame, camera)
  if canvas.width != @frame.width {
    canvas.width = @frame.width
    canvas.height = @frame.height
  }

  pen.put_image_data(ImageData(Uint8ClampedArray(@pixels), @frame.width, @frame.height), 0, 0)
}

pub fn keep_painted(canvas: HTMLCanvasElement) {
  var imager = Imager(game.heat), coarse = Screen(moving_width), fine = Screen(still_width)
  loop {
    camera = walk.camera
    coarse.show(canvas, edit imager, camera)
    if await stays_still(camera) {
      fine.show(canvas, edit imager, camera)
      await until walk.camera != camera
    }
  }
}

fn stays_still(camera: Camera) -> Bool {
  since = Clock.monotonic()
  while Clock.monotonic() - since < settling_time {
    _ = await Window.next_frame()
    if walk.camera != camera { return false }
  }

  true
}

pub fn take_photo(canvas: HTMLCanvasElement, camera: Camera) {
  var imager = Imager(game.heat), screen = Screen(photo_width)
  screen.show(canvas, edit imager, camera)
}
