// Draws one frame.
import browser
import ../bench { Bench }
import ../camera { Camera }
import ../curves { ramp }
import ../feed { Feed }
import ../pin { Pin }
import ../puffs { Puff }
import ../vector { Vector }
import ./fingertip
import ./needle
import ./pull
import ./rolling_pin
import ./sprites { Sprites }
import ./wrap { Wrap }

// Everything that a frame shows.
pub data Scene {
  bench: read Bench,
  puffs: [Puff],
  aim: Vector?,
  feed: read Feed?,
  is_lamp_on: Bool,
}

pub fn Scene.draw(self, pen: CanvasRenderingContext2D, camera: Camera, sprites: Sprites) {
  size = Vector { x: F64(pen.canvas.width), y: F64(pen.canvas.height) }
  pen.reset_transform()
  pen.clear_rect(0, 0, size.x, size.y)
  look_through(pen, camera, size / 2.0)

  pen.save()
  if @feed is some(arriving) {
    pen.translate(-arriving.progress() * camera.way_out(size), 0)
    Wrap { bench: arriving.used, puffs: [], is_lamp_on: @is_lamp_on }.draw(pen, sprites)
    pen.translate(camera.way_out(size), 0)
  }

  Wrap { bench: @bench, puffs: @puffs, is_lamp_on: @is_lamp_on }.draw(pen, sprites)
  pen.restore()

  match @bench.tool {
    :finger => @draw_fingers(pen)
    :pin => @draw_pin(pen)
    :wring => @draw_pull(pen)
    :needle => @draw_needles(pen)
  }
}

fn look_through(pen: CanvasRenderingContext2D, camera: Camera, middle: Vector) {
  across = camera.turn(Vector { x: camera.scale() })
  pen.set_transform(across.x, across.y, across.y, across.x, middle.x, middle.y)
}

fn Scene.draw_fingers(self, pen: CanvasRenderingContext2D) {
  for grip in @bench.grips { fingertip.draw(pen, grip.at, ramp(grip.seconds, 0.0, 0.2)) }
  if @bench.grips.is_empty() and @aim is some(at) { fingertip.draw(pen, at, 0.0) }
}

// A lifted pin hovers at the mouse, or else waits where it was left.
fn Scene.draw_pin(self, pen: CanvasRenderingContext2D) {
  is_lifted = @bench.grips.is_empty() and @bench.pin.lean == 0.0
  rolling_pin.draw(pen, if is_lifted and @aim is some(at) { Pin { at } } else { @bench.pin })
}

fn Scene.draw_pull(self, pen: CanvasRenderingContext2D) {
  if @bench.grips.first() is some(grip) {
    pull.draw(pen, grip.start, grip.at, @bench.wring.twist)
  } else if @aim is some(at) {
    pull.draw(pen, at, at, @bench.wring.twist)
  }
}

fn Scene.draw_needles(self, pen: CanvasRenderingContext2D) {
  for grip in @bench.grips { needle.draw(pen, grip.at, true) }
  if @bench.grips.is_empty() and @aim is some(at) { needle.draw(pen, at, false) }
}
