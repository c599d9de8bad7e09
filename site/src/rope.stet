// The shape of the sheet in space, from flat to wrung. Its edges curl under to make a tube, which
// is twisted, and whose ends flare like those of a sweet's wrapper.
import math { pi, tau }
import ./curves { ramp }
import ./grid
import ./vector { Vector }

const full_turns = 1.9

// z points up from the table.
pub data Point { x: F64, y: F64, z: F64 }
pub Point is vector

pub fn Point.from_above(self) -> Vector { Vector { x: @x, y: @y } }

// The direction in which the bubbly side faces, given two directions in the film.
pub fn normal(along: Point, across: Point) -> Point {
  product = Point {
    x: along.y * across.z - along.z * across.y,
    y: along.z * across.x - along.x * across.z,
    z: along.x * across.y - along.y * across.x,
  }

  product / max(1e-12, product.from_above().length().hypot(product.z))
}

// How far the sheet has gone from lying flat to being a rope.
pub fn gathered(twist: F64) -> F64 { ramp(twist, 0.0, 0.45) }

// Where a place on the flat sheet has been carried to. It goes by the usual width, so every roll
// makes the same rope, and Jumbo's longer ends just carry its twist on.
pub fn drape(place: Vector, twist: F64) -> Point {
  if twist < 1e-4 { return Point { x: place.x, y: place.y, z: 0.0 } }
  along = place.x / grid.usual_half_width
  curl = gathered(twist) * (1.0 - 0.55 * ramp(along.abs(), 0.45, 1.1))
  section = cross_section(place.y / grid.half_height, curl) * (1.0 - 0.28 * twist * curl)

  // The middle turns more sharply than the ends.
  angle = pi * full_turns * twist.pow(1.5) * (0.6 * along + 0.4 * (along * pi / 2.0).sin())
  y = section.x * angle.cos() - section.y * angle.sin()
  z = section.x * angle.sin() + section.y * angle.cos()

  // The rope shortens. Its near side is drawn in a little more, which shows that its ends are open.
  Point { x: place.x * (1.0 - 0.1 * twist - 0.03 * z), y, z }
}

// An arc, centered on its own weight, which closes into a ring of three strands as `curl` nears 1.
// `across` goes from -1 at one edge to 1 at the other, and y points up.
fn cross_section(across: F64, curl: F64) -> Vector {
  bend = pi * curl
  radius = grid.half_height / bend
  arc = Vector { x: (bend * across).sin(), y: (bend * across).cos() - bend.sin() / bend } * radius
  arc * (1.0 + 0.17 * curl * curl * (1.5 * tau * across).cos())
}

// Where a place has been carried to, and which way it faces.
pub data Pose { at: Point, facing: Point }

pub fn pose(place: Vector, twist: F64) -> Pose {
  at = drape(place, twist)
  along = drape(place + Vector { x: 0.05 }, twist) - at
  across = drape(place + Vector { y: 0.05 }, twist) - at
  Pose { at, facing: normal(along, across) }
}
