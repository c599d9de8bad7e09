// Fits the sheet to the stage, which is the part of the window that has no controls.
import ./grid
import ./vector { Vector }

// The least room that's left round a sheet of the usual width, in pitches. The camera fits that
// width on every roll, so that the tools keep their size on the screen. Jumbo's ends reach into
// this room.
const margin = 0.3

// The stage's size, in pixels.
pub data Camera { width: F64, height: F64 }

// On a tall stage x and y trade places. Unlike a quarter turn, that keeps the light at the top
// left.
pub fn Camera.is_upright(self) -> Bool { @height > @width }

// Pixels to a pitch.
pub fn Camera.scale(self) -> F64 {
  along = max(@width, @height) / (2.0 * (grid.usual_half_width + margin))
  across = min(@width, @height) / (2.0 * (grid.half_height + margin))
  max(1.0, min(along, across))
}

// How far a sheet has to slide from the middle to be out of sight, in pitches.
pub fn Camera.way_out(self, canvas: Vector) -> F64 {
  @turn(canvas).x / 2.0 / @scale() + grid.usual_half_width + margin
}

// Turns a direction on the screen into one on the sheet, or back again.
pub fn Camera.turn(self, direction: Vector) -> Vector {
  if @is_upright() { Vector { x: direction.y, y: direction.x } } else { direction }
}

pub fn Camera.to_sheet(self, pixel: Vector) -> Vector {
  @turn(pixel - Vector { x: @width, y: @height } / 2.0) / @scale()
}

test "the sheet's long side lies along the stage's" {
  wide = Camera { width: 1740.0, height: 1200.0 }
  expect wide.to_sheet(Vector { x: 1070.0, y: 500.0 }).distance_to(Vector { x: 2.0, y: -1.0 })
    < 1e-9
  tall = Camera { width: 485.0, height: 2000.0 }
  expect tall.to_sheet(Vector { x: 292.5, y: 900.0 }).distance_to(Vector { x: -2.0, y: 1.0 }) < 1e-9
}
