// Draws a whole sheet, flat or wrung.
import browser
import ../bench { Bench }
import ../grid
import ../puffs { Puff }
import ../rope { Pose }
import ../sheet { Sheet }
import ./escapes
import ./film
import ./pockets
import ./seams
import ./sprites { Sprites }

// It's painted from the table upward, so the film veils the pockets on a rope's far side.
pub fn draw(pen: CanvasRenderingContext2D, sprites: Sprites, bench: Bench, recent: [Puff]) {
  twist = bench.wring.twist
  poses = grid.centers.map(place => rope.pose(place + puffs.shudder(recent, place), twist))
  upward = List.filled_by(grid.size, pocket => pocket).sorted_by(pocket => poses[pocket].at.z)

  for pocket in upward {
    if poses[pocket].facing.z < 0.0 { draw_pocket(pen, sprites, bench, pocket, poses[pocket]) }
  }

  film.draw(pen, twist)
  draw_channels(pen, bench.sheet, poses)
  for pocket in upward {
    if poses[pocket].facing.z >= 0.0 { draw_pocket(pen, sprites, bench, pocket, poses[pocket]) }
  }

  for puff in recent {
    at = poses[puff.pocket].at
    pen.save()
    pen.transform(grid.pocket_radius, 0, 0, grid.pocket_radius, at.x, at.y)
    escapes.draw(pen, puff)
    pen.restore()
  }
}

fn draw_pocket(
  pen: CanvasRenderingContext2D,
  sprites: Sprites,
  bench: Bench,
  pocket: Int,
  pose: Pose,
) {
  pen.save()
  pockets.enter_frame(pen, pose, bench.wring.twist, bench.sheet.has_air(pocket))
  pockets.draw(pen, sprites, bench, pocket)
  pen.restore()
}

fn draw_channels(pen: CanvasRenderingContext2D, sheet: Sheet, poses: [Pose]) {
  for seam in sheet.seams {
    (a, b) = (poses[seam.a], poses[seam.b])
    if seam.is_open and min(a.facing.z, b.facing.z) > 0.6 {
      seams.draw_channel(pen, a.at.from_above(), b.at.from_above(), sheet.has_air(seam.a))
    }
  }
}
