// Draws the seam between two pockets.
import browser
import ../vector { Vector }

// An open seam is a neck from one pocket to the next, which is a dull scar once they're flat.
pub fn draw_channel(
  pen: CanvasRenderingContext2D,
  a: Vector,
  b: Vector,
  scale: F64,
  has_air: Bool,
) {
  pen.save()
  enter_frame(pen, a, b, scale)
  pen.fill_style = if has_air { "rgb(255 190 85 / 0.9)" } else { "rgb(255 190 85 / 0.3)" }
  pen.begin_path()
  pen.move_to(-0.15, -0.28)
  pen.quadratic_curve_to(0, -0.08, 0.15, -0.28)
  pen.quadratic_curve_to(0, 0, 0.15, 0.28)
  pen.quadratic_curve_to(0, 0.08, -0.15, 0.28)
  pen.quadratic_curve_to(0, 0, -0.15, -0.28)
  pen.fill()
  pen.restore()
}

// The lamp shows a weak seam as a row of stitches.
pub fn draw_weakness(pen: CanvasRenderingContext2D, a: Vector, b: Vector, scale: F64) {
  pen.save()
  enter_frame(pen, a, b, scale)
  pen.fill_style = "#ffcf5c"
  for y in [-0.15, 0.0, 0.15] { pen.fill_rect(-0.14, y - 0.03, 0.28, 0.06) }
  pen.restore()
}

// Puts the origin midway between the pockets, with x running from one to the other. `scale`
// is their distance on a flat sheet, and becomes the unit.
fn enter_frame(pen: CanvasRenderingContext2D, a: Vector, b: Vector, scale: F64) {
  along = (b - a) / max(1.0, a.distance_to(b) / scale)
  pen.transform(along.x, along.y, -along.y, along.x, (a.x + b.x) / 2.0, (a.y + b.y) / 2.0)
}
