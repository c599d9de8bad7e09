// Draws one frame.
import browser
import ../bench { Bench }
import ../camera { Camera }
import ../curves { ramp }
import ../grid
import ../pin { Pin }
import ../puffs { Puff }
import ../rope { Pose }
import ../vector { Vector }
import ./escapes
import ./film
import ./fingertip
import ./pockets
import ./pull
import ./rolling_pin
import ./seams
import ./sprites { Sprites }

// Everything that a frame shows.
pub data Scene { bench: read Bench, puffs: [Puff], aim: Vector? }

pub fn Scene.draw(self, pen: CanvasRenderingContext2D, camera: Camera, sprites: Sprites) {
  pen.reset_transform()
  pen.clear_rect(0, 0, camera.width, camera.height)
  look_through(pen, camera)

  @draw_sheet(pen, sprites)
  match @bench.tool {
    :finger => @draw_fingers(pen)
    :pin => @draw_pin(pen)
    :wring => @draw_pull(pen)
  }
}

fn look_through(pen: CanvasRenderingContext2D, camera: Camera) {
  across = camera.turn(Vector { x: camera.scale() })
  pen.set_transform(across.x, across.y, across.y, across.x, camera.width / 2.0, camera.height / 2.0)
}

// The sheet is painted from the table upward, so the film veils the pockets on a rope's far side.
fn Scene.draw_sheet(self, pen: CanvasRenderingContext2D, sprites: Sprites) {
  twist = @bench.wring.twist
  poses = grid.centers.map(place => rope.pose(place + puffs.shudder(@puffs, place), twist))
  upward = List.filled_by(grid.size, pocket => pocket).sorted_by(pocket => poses[pocket].at.z)

  for pocket in upward {
    if poses[pocket].facing.z < 0.0 { @draw_pocket(pen, sprites, pocket, poses[pocket]) }
  }

  film.draw(pen, twist)
  @draw_channels(pen, poses)
  for pocket in upward {
    if poses[pocket].facing.z >= 0.0 { @draw_pocket(pen, sprites, pocket, poses[pocket]) }
  }

  for puff in @puffs {
    pen.save()
    at = poses[puff.pocket].at
    pen.transform(grid.pocket_radius, 0, 0, grid.pocket_radius, at.x, at.y)
    escapes.draw(pen, puff)
    pen.restore()
  }
}

fn Scene.draw_pocket(
  self,
  pen: CanvasRenderingContext2D,
  sprites: Sprites,
  pocket: Int,
  pose: Pose,
) {
  pen.save()
  pockets.enter_frame(pen, pose, @bench.wring.twist, @bench.sheet.has_air(pocket))
  pockets.draw(pen, sprites, @bench, pocket)
  pen.restore()
}

fn Scene.draw_channels(self, pen: CanvasRenderingContext2D, poses: [Pose]) {
  for seam in @bench.sheet.seams {
    (a, b) = (poses[seam.a], poses[seam.b])
    if seam.is_open and min(a.facing.z, b.facing.z) > 0.6 {
      seams.draw_channel(pen, a.at.from_above(), b.at.from_above(), @bench.sheet.has_air(seam.a))
    }
  }
}

fn Scene.draw_fingers(self, pen: CanvasRenderingContext2D) {
  for grip in @bench.grips { fingertip.draw(pen, grip.at, ramp(grip.seconds, 0.0, 0.2)) }
  if @bench.grips.is_empty() and @aim is some(at) { fingertip.draw(pen, at, 0.0) }
}

// A lifted pin hovers at the mouse, or else waits where it was left.
fn Scene.draw_pin(self, pen: CanvasRenderingContext2D) {
  is_lifted = @bench.grips.is_empty() and @bench.pin.lean == 0.0
  rolling_pin.draw(pen, if is_lifted and @aim is some(at) { Pin { at } } else { @bench.pin })
}

fn Scene.draw_pull(self, pen: CanvasRenderingContext2D) {
  if @bench.grips.first() is some(grip) {
    pull.draw(pen, grip.start, grip.at, @bench.wring.twist)
  } else if @aim is some(at) {
    pull.draw(pen, at, at, @bench.wring.twist)
  }
}
