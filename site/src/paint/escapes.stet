// Draws air as it escapes, in a frame whose unit is the pocket's radius.
import browser
import math { tau }
import ../puffs { Puff }

const spray_count = 9

pub fn draw(pen: CanvasRenderingContext2D, puff: Puff) {
  // It leaves quickly, and slows as it spreads.
  spread = 1.0 - (1.0 - puff.age).powi(3)
  pen.global_alpha = (1.0 - puff.age).powi(2)
  match puff.outcome {
    :burst | :pricked => {
      draw_flash(pen, 1.2 + 0.8 * spread, (1.0 - puff.age).powi(6))
      draw_ring(pen, 1.1 + 1.3 * spread, 0.1 * (1.0 - spread), "#fff")
      draw_spray(pen, F64(puff.pocket), spread)
    }
    :passed => draw_ring(pen, 1.1 + 0.6 * spread, 0.14, "#f5b942")
    :leaked => draw_ring(pen, 1.2 - 0.9 * spread, 0.14, "#f5b942")
  }
}

fn draw_flash(pen: CanvasRenderingContext2D, radius: F64, brightness: F64) {
  if brightness < 0.02 { return }
  glow = pen.create_radial_gradient(0, 0, 0, 0, 0, radius)
  glow.add_color_stop(0.3, "rgb(255 255 255 / {0.8 * brightness})")
  glow.add_color_stop(1, "rgb(255 255 255 / 0)")
  pen.fill_style = glow
  pen.fill_rect(-radius, -radius, 2.0 * radius, 2.0 * radius)
}

fn draw_ring(pen: CanvasRenderingContext2D, radius: F64, width: F64, color: Str) {
  pen.stroke_style = color
  pen.line_width = width + 0.01
  pen.begin_path()
  pen.arc(0, 0, radius, 0, tau)
  pen.stroke()
}

// `seed` makes each pocket's spray uneven in its own way.
fn draw_spray(pen: CanvasRenderingContext2D, seed: F64, spread: F64) {
  pen.line_width = 0.07
  pen.line_cap = :round
  pen.begin_path()
  for i in 0..spray_count {
    unevenness = (7.3 * seed + 12.9 * F64(i)).sin()
    angle = seed + tau * F64(i) / F64(spray_count) + 0.25 * unevenness
    near = 0.7 + (2.0 + 0.6 * unevenness) * spread
    far = near + 0.7 * (1.0 - spread)
    pen.move_to(near * angle.cos(), near * angle.sin())
    pen.line_to(far * angle.cos(), far * angle.sin())
  }

  pen.stroke()
}
