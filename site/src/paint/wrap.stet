// Draws a whole sheet, flat or wrung.
import browser
import ../bench { Bench }
import ../puffs { Puff }
import ../rope { Pose }
import ./escapes
import ./film
import ./pockets
import ./seams
import ./sprites { Sprites }

pub data Wrap { bench: read Bench, puffs: [Puff], is_lamp_on: Bool }

// It's painted from the table upward, so the film veils the pockets on a rope's far side.
pub fn Wrap.draw(self, pen: CanvasRenderingContext2D, sprites: Sprites) {
  twist = @bench.wring.twist
  grid = @bench.roll.grid
  poses = grid.centers.map(place => rope.pose(place + puffs.shudder(@puffs, grid, place), twist))
  upward = List.filled_by(grid.size(), pocket => pocket).sorted_by(pocket => poses[pocket].at.z)

  for pocket in upward {
    if poses[pocket].facing.z < 0.0 { @draw_pocket(pen, sprites, pocket, poses[pocket]) }
  }

  film.draw(pen, grid.half_width, twist)
  for pocket in upward {
    if poses[pocket].facing.z >= 0.0 { @draw_pocket(pen, sprites, pocket, poses[pocket]) }
  }

  @draw_seams(pen, poses)
  for puff in @puffs {
    at = poses[puff.pocket].at
    pen.save()
    pen.transform(grid.pocket_radius(), 0, 0, grid.pocket_radius(), at.x, at.y)
    escapes.draw(pen, puff)
    pen.restore()
  }
}

fn Wrap.draw_pocket(
  self,
  pen: CanvasRenderingContext2D,
  sprites: Sprites,
  pocket: Int,
  pose: Pose,
) {
  pen.save()
  pockets.enter_frame(pen, @bench.roll.grid, pose, @bench.wring.twist, @bench.sheet.has_air(pocket))
  pockets.draw(pen, sprites, @bench, pocket, @is_lamp_on)
  pen.restore()
}

fn Wrap.draw_seams(self, pen: CanvasRenderingContext2D, poses: [Pose]) {
  scale = @bench.roll.grid.scale
  for seam in @bench.sheet.seams {
    if min(poses[seam.a].facing.z, poses[seam.b].facing.z) < 0.6 { continue }
    (a, b) = (poses[seam.a].at.from_above(), poses[seam.b].at.from_above())
    has_air = @bench.sheet.has_air(seam.a) or @bench.sheet.has_air(seam.b)
    if seam.is_open {
      seams.draw_channel(pen, a, b, scale, has_air)
    } else if @is_lamp_on and has_air and @bench.roll.is_weak(seam) {
      seams.draw_weakness(pen, a, b, scale)
    }
  }
}
