// Puts thermal pictures on a canvas.
import browser
import ../picture/camera { Camera, aspect }
import ../picture/frame { Frame }
import ../picture/thermal { Imager }

// The memory for pictures of one size, which is kept from one to the next.
pub type Screen { frame: Frame, pixels: List<u8> }

pub fn Screen.new(width: Int) -> Screen {
  height = (F64(width) / aspect).round().to_int_clamped(1, width)
  Screen { frame: Frame(width, height), pixels: List.filled(width * height * 4, u8(0)) }
}

pub fn Screen.show(edit self, canvas: HTMLCanvasElement, edit imager: Imager, camera: Camera) {
  pen = canvas.get_context("2d") else return
  imager.look(edit @frame, camera)
  imager.paint(edit @pixels, @frame, camera)
  if canvas.width != @frame.width {
    canvas.width = @frame.width
    canvas.height = @frame.height
  }

  pen.put_image_data(ImageData(Uint8ClampedArray(@pixels), @frame.width, @frame.height), 0, 0)
}
