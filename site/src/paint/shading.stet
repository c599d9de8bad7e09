// Turns a relief into a picture of clear plastic, lit by a window at the top left.
import math { tau }
import ../curves { hump, ramp }
import ../vector { Vector }
import ./relief { Shape, Wrinkles }

// How far a picture reaches from its middle, in pocket radii. The margin is for the shadow.
pub const reach = 1.3

// A picture is `side` pixels square, and this is the width of one.
fn pixel(side: Size) -> F64 { 2.0 * reach / F64(side) }

fn place_of(index: Int, side: Size) -> Vector {
  Vector {
    x: (F64(index % side) + 0.5) * pixel(side) - reach,
    y: (F64(index / side) + 0.5) * pixel(side) - reach,
  }
}

// Four bytes for each pixel, which are red, green, blue and alpha.
pub fn pocket(shape: Shape, wrinkles: Wrinkles, side: Size) -> List<u8> {
  heights =
    List.filled_by(side * side, index => relief.height(shape, wrinkles, place_of(index, side)))

  // The edge is softened over a couple of pixels, however large they are.
  blur = 2.88 / F64(side)
  var pixels = List.filled(4 * side * side, u8(0))
  for index in side..side * (side - 1) {
    slope = Vector {
      x: heights[index + 1] - heights[index - 1],
      y: heights[index + side] - heights[index - side],
    } / (2.0 * pixel(side))

    at = place_of(index, side)
    light = (gleam(slope) + haze(shape)) * ramp(at.length(), 1.01 + blur, 1.01 - blur)
    blend(edit pixels, index, min(light, 1.0), shadow(shape, at, slope))
  }

  pixels
}

// The rainbow bands and stretch marks of film that's near its limit.
pub fn fringes(side: Size) -> List<u8> {
  var pixels = List<u8>()
  for index in 0..side * side {
    at = place_of(index, side)
    (radius, angle) = (at.length(), at.y.atan2(at.x))
    band = 2.2 * radius * radius + 0.1 * (4.0 * angle).sin()
    marks =
      ramp((23.0 * angle).sin() * (9.0 * angle + 1.0).sin(), 0.4, 0.9) * ramp(radius, 0.6, 0.95)
    for channel in 0..3 {
      pixels.push(byte(0.74 + 0.3 * (tau * (band - F64(channel) / 3.0)).cos() + marks))
    }

    pixels.push(byte((0.75 + 0.25 * marks) * ramp(radius, 0.2, 0.8) * ramp(radius, 1.0, 0.95)))
  }

  pixels
}

// Film goes milky as it's stretched.
table haze(shape: Shape) -> F64 {
  :slack   => 0.16
  :taut    => 0.24
  :pressed => 0.34
  :flat    => 0.0
}

// How much of the room the film reflects where it has this slope.
fn gleam(slope: Vector) -> F64 {
  upright = 1.0 / (1.0 + slope.x * slope.x + slope.y * slope.y).sqrt()
  tilt = slope * -upright

  // The window shows once in the near wall, and again, more faintly, inside the far one.
  window = pane(tilt, Vector { x: -0.33, y: -0.39 })
  echo = pane(tilt, Vector { x: 0.52, y: 0.6 })
  glow = hump(tilt.distance_to(Vector { x: -0.45, y: -0.5 }), 1.0)
  0.7 * window + 0.35 * echo + 0.3 * glow + 0.7 * (1.0 - upright).powi(2)
}

fn pane(tilt: Vector, middle: Vector) -> F64 {
  offset = tilt - middle
  ramp((offset.x + offset.y).abs(), 0.22, 0.1) * ramp((offset.x - offset.y).abs(), 0.5, 0.2)
}

// Clear film casts a shadow only where it's steep, so a pocket's shadow is a ring.
fn shadow(shape: Shape, at: Vector, slope: Vector) -> F64 {
  if shape == :flat { return 0.3 * ramp(-slope.x - slope.y, 0.05, 1.0) }
  cast = at.distance_to(Vector { x: 0.1, y: 0.14 })
  outside = 0.4 + 0.6 * ramp(at.length(), 0.95, 1.0)
  0.36 * outside * hump(cast - 0.9, 0.25) + 0.12 * hump(at.length() - 1.03, 0.06)
}

// Lays cool white light over a black shadow.
fn blend(edit pixels: [u8], index: Int, light: F64, dark: F64) {
  alpha = light + dark * (1.0 - light)
  if alpha <= 0.0 { return }
  white = light / alpha
  pixels[4 * index] = byte(white * (0.62 + 0.38 * light))
  pixels[4 * index + 1] = byte(white * (0.94 + 0.06 * light))
  pixels[4 * index + 2] = byte(white)
  pixels[4 * index + 3] = byte(alpha)
}

fn byte(part: F64) -> u8 { u8((part * 255.0).to_int_clamped(0, 255)) }
