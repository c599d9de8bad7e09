// Draws the rolling pin.
import browser
import math { tau }
import ../pin { Pin, half_length, radius }

const handle_length = 1.25
const grain_lines = 15

pub fn draw(pen: CanvasRenderingContext2D, held: Pin) {
  lift = 1.0 - held.lean
  pen.save()
  pen.translate(held.at.x, held.at.y)
  draw_shadow(pen, 0.12 + 0.3 * lift)
  pen.scale(1.0 + 0.05 * lift, 1.0 + 0.05 * lift)

  pen.fill_style = rounded(pen, 0.24, "#4a170d", "#e2764d", "#a83a1d")
  pen.begin_path()
  trace_handles(pen)
  pen.fill()

  pen.fill_style = rounded(pen, radius, "#6e4420", "#fbe3b4", "#d9a566")
  pen.begin_path()
  trace_barrel(pen)
  pen.fill()
  pen.clip()
  draw_grain(pen, held.at.x / radius)
  pen.restore()
}

fn trace_barrel(pen: CanvasRenderingContext2D) {
  pen.round_rect(-radius, -half_length, 2.0 * radius, 2.0 * half_length, 0.16)
}

fn trace_handles(pen: CanvasRenderingContext2D) {
  pen.rect(-0.1, -half_length - 0.3, 0.2, 2.0 * half_length + 0.6)
  for end in [-1.0, 1.0] {
    middle = end * (half_length + 0.1 + handle_length / 2.0)
    pen.round_rect(-0.24, middle - handle_length / 2.0, 0.48, handle_length, 0.24)
  }
}

// Three faint copies make a soft edge, much more cheaply than a blur does.
fn draw_shadow(pen: CanvasRenderingContext2D, offset: F64) {
  pen.fill_style = "rgb(0 14 18 / 0.14)"
  for part in [0.7, 1.0, 1.3] {
    pen.save()
    pen.translate(offset * part, offset * part)
    pen.begin_path()
    trace_handles(pen)
    trace_barrel(pen)
    pen.fill()
    pen.restore()
  }
}

// The shading of a cylinder that's lit from the left.
fn rounded(
  pen: CanvasRenderingContext2D,
  half_width: F64,
  dark: Str,
  light: Str,
  plain: Str,
) -> CanvasGradient {
  shading = pen.create_linear_gradient(-half_width, 0, half_width, 0)
  for (at, color) in [(0.0, plain), (0.25, light), (0.62, plain), (1.0, dark)] {
    shading.add_color_stop(at, color)
  }

  shading
}

// The grain goes round with the barrel, which has turned by `angle`.
fn draw_grain(pen: CanvasRenderingContext2D, angle: F64) {
  for line in 0..grain_lines {
    seed = F64(line)
    around = angle + tau * seed / F64(grain_lines) + 0.15 * (5.7 * seed).sin()
    if around.cos() < 0.0 { continue }
    pen.stroke_style = "rgb(130 72 24 / {0.3 + 0.15 * (3.1 * seed).sin()})"
    pen.line_width = (0.022 + 0.012 * (9.4 * seed).sin()) * around.cos()
    pen.begin_path()
    for step in -12..=12 {
      y = half_length * F64(step) / 12.0
      wander = 0.1 * (1.1 * y + 0.8 * seed).sin() + 0.025 * (4.0 * y + 3.0 * seed).sin()
      pen.line_to(radius * (around + wander).sin(), y)
    }

    pen.stroke()
  }
}
