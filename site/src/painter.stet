// Keeps the canvas showing what's on the bench, and keeps the sprites that it's painted with.
import browser
import ./camera { Camera }
import ./grid { Grid }
import ./paint/scene { Scene }
import ./paint/sprites { Sprites }
import ./play
import ./roll { Roll }

// Shading is slow, so pictures of a size aren't made until a roll needs them, and are then kept.
var originals = Map<Size, Sprites>()

// The originals, shrunk for one camera and one roll.
data Fitted { camera: Camera, roll: Roll, sprites: Sprites }

var fitted: Fitted? = none

// The revision of the play that the canvas shows, and the camera that it's seen through.
var painted: (Int, Camera)? = none

// Shades the first roll's pockets before the first frame.
pub fn set_up(canvas: HTMLCanvasElement, camera: Camera) {
  canvas.on_contextrestored(_ => start_over())
  _ = sprites_for(camera, play.bench.roll)
}

// When the browser's graphics restart, the canvas and the sprites come back blank.
fn start_over() {
  @originals.clear()
  @fitted = none
  @painted = none
}

// A sheet that's left alone isn't painted again, which spares a battery.
pub fn paint_if_changed(pen: CanvasRenderingContext2D, camera: Camera) {
  if @painted == (play.revision, camera) { return }
  frame = Scene {
    bench: play.bench,
    puffs: play.recent_puffs,
    aim: play.aim,
    feed: play.feeding,
    is_lamp_on: play.is_lamp_on,
  }

  frame.draw(pen, camera, sprites_for(camera, play.bench.roll))
  @painted = (play.revision, camera)
}

fn sprites_for(camera: Camera, roll: Roll) -> Sprites {
  if @fitted is some(kept) and kept.camera == camera and kept.roll == roll { return kept.sprites }
  shrunk = originals_for(roll.grid).fitted_to(camera, roll.grid)
  @fitted = Fitted { camera, roll, sprites: copy shrunk }
  shrunk
}

fn originals_for(grid: Grid) -> Sprites {
  side = sprites.side_for(grid)
  if not @originals.has(side) {
    @originals[side] = Sprites(side)

    // They're wiped together, and that may spare the canvas, if it isn't on the GPU.
    @originals[side].taut.on_contextrestored(_ => start_over(), once: true)
  }

  @originals[side]
}
