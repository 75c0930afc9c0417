// The house in ordinary light, which is the same in every case, and so is painted only once.
import browser
import ../house/cutaway { cutaway }
import ../picture/daylight { daylight }

pub const width = 1600
pub const height = 1000

var painted: OffscreenCanvas? = none

pub fn lit_house() -> OffscreenCanvas {
  if @painted is some(canvas) { return canvas }
  canvas = OffscreenCanvas(width, height)
  pen = canvas.get_context("2d") else panic("a new canvas has a 2D context")
  pen.put_image_data(
    ImageData(Uint8ClampedArray(daylight(cutaway(), width, height)), width, height),
    0,
    0,
  )
  @painted = canvas
  canvas
}
