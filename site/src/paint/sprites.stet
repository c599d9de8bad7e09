// The pictures of a pocket, which are shaded once and then stamped on every frame.
import browser
import ../camera { Camera }
import ../grid
import ./relief { Shape, Wrinkles }
import ./shading

const variety = 7

pub data Sprites {
  slack: List<OffscreenCanvas>,
  flat: List<OffscreenCanvas>,
  taut: OffscreenCanvas,
  pressed: OffscreenCanvas,
  fringes: OffscreenCanvas,
}

pub fn Sprites.new() -> Sprites {
  Sprites {
    slack: List.filled_by(variety, seed => picture_of(:slack, seed)),
    flat: List.filled_by(variety, seed => picture_of(:flat, seed)),
    taut: picture_of(:taut, 0),
    pressed: picture_of(:pressed, 0),
    fringes: canvas_of(shading.fringes()),
  }
}

// Shrinking the pictures well once is much cheaper than shrinking them well at every stamp.
pub fn Sprites.fitted_to(self, camera: Camera) -> Sprites {
  drawn = 2.0 * shading.reach * grid.regular_radius * camera.scale()
  side = (1.25 * drawn).to_int_clamped(1, shading.side)
  Sprites {
    slack: @slack.map(picture => shrunk(picture, side)),
    flat: @flat.map(picture => shrunk(picture, side)),
    taut: shrunk(@taut, side),
    pressed: shrunk(@pressed, side),
    fringes: shrunk(@fringes, side),
  }
}

fn shrunk(picture: OffscreenCanvas, side: Int) -> OffscreenCanvas {
  canvas = OffscreenCanvas(side, side)
  pen = canvas.get_context("2d") else panic("a new canvas has a 2D context")
  pen.image_smoothing_quality = :high
  pen.draw_image(picture, 0, 0, side, side)
  canvas
}

fn picture_of(shape: Shape, seed: Int) -> OffscreenCanvas {
  canvas_of(shading.pocket(shape, Wrinkles(seed)))
}

fn canvas_of(pixels: [u8]) -> OffscreenCanvas {
  canvas = OffscreenCanvas(shading.side, shading.side)
  pen = canvas.get_context("2d") else panic("a new canvas has a 2D context")
  pen.put_image_data(ImageData(Uint8ClampedArray(pixels), shading.side, shading.side), 0, 0)
  canvas
}
