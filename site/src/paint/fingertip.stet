// Draws a finger that can be seen through, so that it doesn't hide the pocket under it.
import browser
import math { pi }
import ../vector { Vector }

// `pressure` is 0 for a finger that's hovering, and 1 for one that's pressing hard.
pub fn draw(pen: CanvasRenderingContext2D, at: Vector, pressure: F64) {
  lift = 1.0 - pressure
  pen.save()
  pen.translate(at.x, at.y)

  pen.save()
  pen.translate(0.05 + 0.2 * lift, 0.07 + 0.26 * lift)
  pen.rotate(-0.55)
  fill_finger(pen, "0 14 18", 0.1, 0.22)
  pen.restore()

  pen.rotate(-0.55)
  pen.scale(1.0 + 0.1 * lift, 1.0 + 0.1 * lift)
  fill_finger(pen, "255 196 160", 0.3, 0.85)
  draw_print(pen, pressure)
  pen.restore()
}

// The finger points up, with its pad at the origin, and fades away toward the knuckle.
fn fill_finger(pen: CanvasRenderingContext2D, color: Str, at_pad: F64, at_joint: F64) {
  fading = pen.create_linear_gradient(0, 0.1, 0, 3.0)
  fading.add_color_stop(0, "rgb({color} / {at_pad})")
  fading.add_color_stop(0.28, "rgb({color} / {at_joint})")
  fading.add_color_stop(1, "rgb({color} / 0)")
  pen.fill_style = fading
  pen.begin_path()
  pen.ellipse(0, 0.05, 0.38, 0.45, 0, pi, 0)
  pen.quadratic_curve_to(0.45, 1.2, 0.47, 3.0)
  pen.line_to(-0.47, 3.0)
  pen.quadratic_curve_to(-0.45, 1.2, -0.38, 0.05)
  pen.fill()
}

// The ridges of the print show more clearly as they're pressed against the film.
fn draw_print(pen: CanvasRenderingContext2D, pressure: F64) {
  pen.stroke_style = "rgb(255 226 205 / {0.4 + 0.3 * pressure})"
  pen.line_width = 0.018
  for ridge in 1..=6 {
    radius = 0.058 * F64(ridge)
    gap = 2.4 * F64(ridge)
    pen.begin_path()
    pen.ellipse(0, 0.03, radius, 1.18 * radius, 0, gap, gap + 5.6)
    pen.stroke()
  }
}
