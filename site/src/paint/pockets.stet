// Draws one pocket, in a frame whose unit is the pocket's radius.
import browser
import math { tau }
import ../bench { Bench }
import ../curves { ramp }
import ../grid { Grid }
import ../rope { Pose }
import ./shading
import ./sprites { Sprites }

// Puts the origin at a pocket's middle and makes its radius the unit. A pocket that's seen from the
// side is foreshortened, but one with air still stands out from the film.
pub fn enter_frame(
  pen: CanvasRenderingContext2D,
  grid: Grid,
  pose: Pose,
  twist: F64,
  has_air: Bool,
) {
  (height, thinnest) = if has_air { (0.16, 0.62) } else { (0.0, 0.1) }
  lean = pose.facing.from_above()
  at = pose.at.from_above() + lean * (height * grid.scale)
  radius = grid.pocket_radius() * (1.0 - 0.18 * rope.gathered(twist))
  pen.transform(radius, 0, 0, radius, at.x, at.y)

  // This shrinks lengths along `lean` without turning the picture, so its light stays put.
  shrink = (1.0 - thinnest) / (1.0 + pose.facing.z.abs())
  skew = -shrink * lean.x * lean.y
  pen.transform(1.0 - shrink * lean.x * lean.x, skew, skew, 1.0 - shrink * lean.y * lean.y, 0, 0)
}

pub fn draw(
  pen: CanvasRenderingContext2D,
  sprites: Sprites,
  bench: Bench,
  pocket: Int,
  is_lamp_on: Bool,
) {
  // The film's strength is as good as a random number, and stays with the pocket.
  variant = bench.sheet.films[pocket] % sprites.slack.size
  if not bench.sheet.has_air(pocket) {
    stamp(pen, sprites.flat[variant], 1.0, 1.0)
    return
  }

  // Squeezed air first pulls out the wrinkles. It then spreads the pocket sideways, and flattens
  // its top if the load is its own and not that of a pocket that it's joined to.
  squeeze = F64(bench.sheet.squeeze(pocket)) / 1000.0
  own_share = min(1.0, F64(bench.loads[pocket]) / F64(bench.sheet.pressure(pocket) + 1))
  tautness = ramp(squeeze, 0.0, 0.3)
  flatness = ramp(squeeze * own_share, 0.15, 0.55)
  size = 1.0 + 0.16 * squeeze + 0.16 * flatness
  if bench.sheet.chambers.fates[pocket] == :joined {
    tint(pen, size, "255 165 40")
  } else if is_lamp_on {
    tint(pen, size, lamp_color(bench.roll.thickness(bench.sheet.films[pocket])))
  }

  stamp(pen, sprites.slack[variant], size, 1.0 - tautness)
  stamp(pen, sprites.taut, size, tautness * (1.0 - 0.6 * flatness))
  stamp(pen, sprites.pressed, size, tautness * 0.7 * flatness)

  strain = F64(bench.sheet.top_strain(pocket).percent())
  stamp(pen, sprites.fringes, size, ramp(strain, 35.0, 95.0))
}

// From pink for thin film to blue for thick.
fn lamp_color(thickness: F64) -> Text {
  "{255.0 - 235.0 * thickness} {110.0 - 60.0 * thickness} {170.0 + 30.0 * thickness}"
}

// Like tinted glass, the color is deepest at the rim.
fn tint(pen: CanvasRenderingContext2D, size: F64, color: Str) {
  wash = pen.create_radial_gradient(0, 0, 0, 0, 0, size)
  wash.add_color_stop(0.3, "rgb({color} / 0.55)")
  wash.add_color_stop(1, "rgb({color} / 0.85)")
  pen.fill_style = wash
  pen.begin_path()
  pen.arc(0, 0, size, 0, tau)
  pen.fill()
}

fn stamp(pen: CanvasRenderingContext2D, picture: OffscreenCanvas, size: F64, opacity: F64) {
  if opacity < 0.01 { return }
  reach = shading.reach * size
  pen.global_alpha = opacity
  pen.draw_image(picture, -reach, -reach, 2.0 * reach, 2.0 * reach)
}
