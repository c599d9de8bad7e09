// Draws a sewing needle, with a short thread through its eye.
import browser
import math { tau }
import ../vector { Vector }

const length = 2.7
const half_width = 0.065

// The eye's middle is this far from the point.
const eye = 2.42

// It leans the way that a finger does.
const slant = -0.55

pub fn draw(pen: CanvasRenderingContext2D, point: Vector, is_down: Bool) {
  pen.save()
  pen.translate(point.x, point.y)

  // The shadow meets the point when the needle is down.
  pen.save()
  if not is_down { pen.translate(0.16, 0.2) }
  pen.rotate(slant + 0.14)
  pen.fill_style = "rgb(0 14 18 / 0.3)"
  trace_steel(pen)
  pen.fill(:evenodd)
  pen.restore()

  // The thread goes in from underneath, and comes out on top.
  pen.rotate(slant)
  draw_thread(pen, -0.7)
  draw_steel(pen)
  draw_thread(pen, 1.0)
  draw_glint(pen)
  pen.restore()
}

// The point is at the origin, and the needle runs down from it.
fn trace_steel(pen: CanvasRenderingContext2D) {
  head = 1.5 * half_width
  pen.begin_path()
  for side in [1.0, -1.0] {
    pen.move_to(0, 0)
    pen.quadratic_curve_to(side * half_width, 0.35, side * half_width, 1.0)
    pen.line_to(side * half_width, eye - 0.45)
    pen.bezier_curve_to(side * head, eye - 0.2, side * 1.4 * head, length, 0, length)
  }

  pen.move_to(0.04, eye)
  pen.ellipse(0, eye, 0.04, 0.17, 0, 0, tau)
}

fn draw_steel(pen: CanvasRenderingContext2D) {
  trace_steel(pen)

  // A dark edge keeps the steel clear of the film's highlights.
  pen.stroke_style = "rgb(0 20 24 / 0.7)"
  pen.line_join = :round
  pen.line_width = 0.04
  pen.stroke()

  shading = pen.create_linear_gradient(-half_width, 0, half_width, 0)
  for (at, color) in [(0.0, "#c3ccd4"), (0.35, "#fff"), (1.0, "#8793a0")] {
    shading.add_color_stop(at, color)
  }

  pen.fill_style = shading
  pen.fill(:evenodd)
}

// The point is too fine to see without this.
fn draw_glint(pen: CanvasRenderingContext2D) {
  pen.fill_style = "#fff"
  pen.begin_path()
  pen.arc(0, 0, 0.04, 0, tau)
  pen.fill()
}

// One end of the thread, which trails this far to the side.
fn draw_thread(pen: CanvasRenderingContext2D, reach: F64) {
  pen.stroke_style = "#f0703f"
  pen.line_cap = :round
  pen.line_width = 0.045
  pen.begin_path()
  pen.move_to(0, eye + 0.08)
  pen.bezier_curve_to(0.6 * reach, eye, 0.1 * reach, eye + 0.8, 0.7 * reach, eye + 1.0)
  pen.stroke()
}
