// Draws one frame.
import browser
import ../bench { Bench }
import ../camera { Camera }
import ../curves { ramp }
import ../grid
import ../pin { Pin }
import ../puffs { Puff }
import ../vector { Vector }
import ./escapes
import ./fingertip
import ./pockets
import ./rolling_pin
import ./seams
import ./sprites { Sprites }

// Everything that a frame shows.
pub data Scene { bench: read Bench, puffs: [Puff], aim: Vector? }

pub fn Scene.draw(self, pen: CanvasRenderingContext2D, camera: Camera, sprites: Sprites) {
  pen.reset_transform()
  pen.clear_rect(0, 0, camera.width, camera.height)
  look_through(pen, camera)

  pen.fill_style = "rgb(170 235 250 / 0.14)"
  pen.fill_rect(-grid.half_width, -grid.half_height, 2.0 * grid.half_width, 2.0 * grid.half_height)
  @draw_channels(pen)
  for pocket in 0..grid.size {
    @in_frame_of(pen, pocket, () => pockets.draw(pen, sprites, @bench, pocket))
  }

  for puff in @puffs {
    @in_frame_of(pen, puff.pocket, () => escapes.draw(pen, puff))
  }

  match @bench.tool {
    :finger => @draw_fingers(pen)
    :pin => @draw_pin(pen)
  }
}

fn look_through(pen: CanvasRenderingContext2D, camera: Camera) {
  across = camera.turn(Vector { x: camera.scale() })
  pen.set_transform(across.x, across.y, across.y, across.x, camera.width / 2.0, camera.height / 2.0)
}

fn Scene.place_of(self, pocket: Int) -> Vector {
  grid.centers[pocket] + puffs.shudder(@puffs, grid.centers[pocket])
}

// Paints with the origin at a pocket's middle, and its radius as the unit.
fn Scene.in_frame_of(self, pen: CanvasRenderingContext2D, pocket: Int, paint: fn()) {
  at = @place_of(pocket)
  pen.save()
  pen.transform(grid.pocket_radius, 0, 0, grid.pocket_radius, at.x, at.y)
  paint()
  pen.restore()
}

fn Scene.draw_channels(self, pen: CanvasRenderingContext2D) {
  for seam in @bench.sheet.seams {
    if not seam.is_open { continue }
    seams.draw_channel(pen, @place_of(seam.a), @place_of(seam.b), @bench.sheet.has_air(seam.a))
  }
}

fn Scene.draw_fingers(self, pen: CanvasRenderingContext2D) {
  for grip in @bench.grips { fingertip.draw(pen, grip.at, ramp(grip.seconds, 0.0, 0.2)) }
  if @bench.grips.is_empty() and @aim is some(at) { fingertip.draw(pen, at, 0.0) }
}

// A lifted pin hovers at the mouse, or else waits where it was left.
fn Scene.draw_pin(self, pen: CanvasRenderingContext2D) {
  is_lifted = @bench.grips.is_empty() and @bench.pin.lean == 0.0
  rolling_pin.draw(pen, if is_lifted and @aim is some(at) { Pin { at } } else { @bench.pin })
}
