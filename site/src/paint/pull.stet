// Draws the drag that wrings the sheet, as a cord with a dial on its end.
import browser
import math { pi, tau }
import ../vector { Vector }

const knob_radius = 0.42
const ridges = 14

// The arrows, and the arc that shows the twist, lie on this circle.
const rim_radius = 0.6

pub fn draw(pen: CanvasRenderingContext2D, start: Vector, hand: Vector, twist: F64) {
  pen.save()
  pen.stroke_style = "rgb(255 255 255 / 0.6)"
  pen.line_cap = :round
  pen.line_width = 0.05
  pen.set_line_dash([0.0, 0.18])
  pen.begin_path()
  pen.move_to(start.x, start.y)
  pen.line_to(hand.x, hand.y)
  pen.stroke()
  pen.set_line_dash([0.0; 0])

  pen.translate(hand.x, hand.y)
  pen.line_join = :round
  pen.begin_path()
  if twist == 0.0 {
    trace_arrows(pen)
  } else {
    pen.arc(0, 0, rim_radius, -tau / 4.0, tau * (twist - 0.25))
  }

  // A dark edge keeps the amber clear of the film's highlights.
  for (color, width) in [("rgb(0 20 24 / 0.6)", 0.14), ("#f5b942", 0.08)] {
    pen.stroke_style = color
    pen.line_width = width
    pen.stroke()
  }

  draw_knob(pen, tau * twist)
  pen.restore()
}

// Two arrows chase each other round the knob, the way that it turns.
fn trace_arrows(pen: CanvasRenderingContext2D) {
  for _ in 0..2 {
    pen.rotate(pi)
    pen.move_to(0, -rim_radius)
    pen.arc(0, 0, rim_radius, -tau / 4.0, 0.2)
    pen.move_to(rim_radius - 0.11, 0.01)
    pen.line_to(rim_radius - 0.02, 0.17)
    pen.line_to(rim_radius + 0.13, 0.06)
  }
}

// A ridged knob, in the colors of the pin, with a bar across it to pinch. Its light stays at the
// top left as it turns.
fn draw_knob(pen: CanvasRenderingContext2D, angle: F64) {
  pen.fill_style = "rgb(0 14 18 / 0.35)"
  pen.begin_path()
  pen.arc(0.07, 0.09, knob_radius, 0, tau)
  pen.fill()

  shading = pen.create_linear_gradient(-knob_radius, -knob_radius, knob_radius, knob_radius)
  shading.add_color_stop(0, "#f59a6e")
  shading.add_color_stop(1, "#a83a1d")
  pen.fill_style = shading
  pen.stroke_style = "#4a170d"
  pen.line_width = 0.025
  pen.begin_path()
  for step in 0..6 * ridges {
    around = tau * F64(step) / F64(6 * ridges)
    reach = knob_radius + 0.025 * (F64(ridges) * around).cos()
    pen.line_to(reach * (angle + around).cos(), reach * (angle + around).sin())
  }

  pen.close_path()
  pen.fill()
  pen.stroke()

  pen.rotate(angle)
  pen.fill_style = "#fbe3b4"
  pen.begin_path()
  pen.round_rect(-0.09, -0.33, 0.18, 0.66, 0.09)
  pen.fill()
  pen.stroke()
}
