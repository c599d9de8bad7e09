// The canvas's size, and the camera that the picture, the pointers and the keys all share.
import browser
import ./camera { Camera }

// A denser screen than this would cost more to paint, and look no better.
const highest_pixel_ratio = 2.0

pub var camera = Camera { width: 1.0, height: 1.0 }

// Gives the canvas a pixel for each of the screen's. The sheet is fitted to the stage, and the
// canvas goes on above and below that, so that a tool isn't cut off at the sheet's edge.
pub fn fit(canvas: HTMLCanvasElement) {
  width = pixels(canvas.client_width)
  height = pixels(canvas.client_height)

  // Setting a size wipes the canvas, even if it's the same size.
  if canvas.width != width { canvas.width = width }
  if canvas.height != height { canvas.height = height }
  stage = canvas.parent_element else panic("the canvas is in the stage")
  fitted = Camera { width: F64(width), height: F64(pixels(stage.client_height)) }
  if fitted != @camera { @camera = fitted }
}

fn pixels(length: Int) -> Int {
  (F64(length) * min(window.device_pixel_ratio, highest_pixel_ratio)).to_int_clamped(low: 1)
}
