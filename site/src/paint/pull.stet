// Draws the drag that wrings the sheet, as a cord with a dial on its end.
import browser
import math { tau }
import ../vector { Vector }

pub fn draw(pen: CanvasRenderingContext2D, start: Vector, hand: Vector, twist: F64) {
  pen.save()
  pen.stroke_style = "rgb(255 255 255 / 0.6)"
  pen.line_cap = :round
  pen.line_width = 0.05
  pen.set_line_dash([0.0, 0.18])
  pen.begin_path()
  pen.move_to(start.x, start.y)
  pen.line_to(hand.x, hand.y)
  pen.stroke()
  pen.set_line_dash([0.0; 0])

  pen.fill_style = "rgb(0 20 24 / 0.6)"
  pen.begin_path()
  pen.arc(hand.x, hand.y, 0.46, 0, tau)
  pen.fill()
  pen.stroke_style = "#f5b942"
  pen.line_width = 0.12
  pen.begin_path()
  pen.arc(hand.x, hand.y, 0.32, -tau / 4.0, tau * (twist - 0.25))
  pen.stroke()
  pen.restore()
}
