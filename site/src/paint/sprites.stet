// The pictures of a pocket, which are shaded once and then stamped on every frame.
import browser
import ../camera { Camera }
import ../grid { Grid }
import ./relief { Shape, Wrinkles }
import ./shading

const variety = 7

// The picture of a Regular pocket is this many pixels square.
const regular_side = 144

// A wider pocket needs a larger picture to look as crisp. A narrower one makes do with Regular's.
pub fn side_for(grid: Grid) -> Size {
  (F64(regular_side) * grid.scale).to_int_clamped(low: regular_side)
}

pub data Sprites {
  slack: List<OffscreenCanvas>,
  flat: List<OffscreenCanvas>,
  taut: OffscreenCanvas,
  pressed: OffscreenCanvas,
  fringes: OffscreenCanvas,
}

pub fn Sprites.new(side: Size) -> Sprites {
  Sprites {
    slack: List.filled_by(variety, seed => picture_of(:slack, seed, side)),
    flat: List.filled_by(variety, seed => picture_of(:flat, seed, side)),
    taut: picture_of(:taut, 0, side),
    pressed: picture_of(:pressed, 0, side),
    fringes: canvas_of(shading.fringes(side), side),
  }
}

// Shrinking the pictures well once is much cheaper than shrinking them well at every stamp.
pub fn Sprites.fitted_to(self, camera: Camera, grid: Grid) -> Sprites {
  drawn = 2.0 * shading.reach * grid.pocket_radius() * camera.scale()
  side = (1.25 * drawn).to_int_clamped(1, side_for(grid))
  Sprites {
    slack: @slack.map(picture => shrunk(picture, side)),
    flat: @flat.map(picture => shrunk(picture, side)),
    taut: shrunk(@taut, side),
    pressed: shrunk(@pressed, side),
    fringes: shrunk(@fringes, side),
  }
}

fn shrunk(picture: OffscreenCanvas, side: Int) -> OffscreenCanvas {
  canvas = OffscreenCanvas(side, side)
  pen = canvas.get_context("2d") else panic("a new canvas has a 2D context")
  pen.image_smoothing_quality = :high
  pen.draw_image(picture, 0, 0, side, side)
  canvas
}

fn picture_of(shape: Shape, seed: Int, side: Size) -> OffscreenCanvas {
  canvas_of(shading.pocket(shape, Wrinkles(seed), side), side)
}

fn canvas_of(pixels: [u8], side: Size) -> OffscreenCanvas {
  canvas = OffscreenCanvas(side, side)
  pen = canvas.get_context("2d") else panic("a new canvas has a 2D context")
  pen.put_image_data(ImageData(Uint8ClampedArray(pixels), side, side), 0, 0)
  canvas
}
