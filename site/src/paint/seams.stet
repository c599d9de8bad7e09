// Draws the seam between two pockets.
import browser
import ../vector { Vector }

// An open seam is a neck from one pocket to the next, which is a dull scar once they're flat.
pub fn draw_channel(pen: CanvasRenderingContext2D, a: Vector, b: Vector, has_air: Bool) {
  along = b - a
  pen.save()
  pen.transform(along.x, along.y, -along.y, along.x, (a.x + b.x) / 2.0, (a.y + b.y) / 2.0)
  pen.fill_style = if has_air { "rgb(255 190 85 / 0.9)" } else { "rgb(255 190 85 / 0.3)" }
  pen.begin_path()
  pen.move_to(-0.15, -0.28)
  pen.quadratic_curve_to(0, -0.08, 0.15, -0.28)
  pen.quadratic_curve_to(0, 0, 0.15, 0.28)
  pen.quadratic_curve_to(0, 0.08, -0.15, 0.28)
  pen.quadratic_curve_to(0, 0, -0.15, -0.28)
  pen.fill()
  pen.restore()
}
