// Draws one frame.
import browser
import ../bench { Bench }
import ../camera { Camera }
import ../curves { ramp }
import ../grid
import ../vector { Vector }
import ./fingertip
import ./pockets
import ./sprites { Sprites }

pub fn draw(
  pen: CanvasRenderingContext2D,
  camera: Camera,
  sprites: Sprites,
  bench: Bench,
  aim: Vector?,
) {
  pen.reset_transform()
  pen.clear_rect(0, 0, camera.width, camera.height)
  look_through(pen, camera)

  pen.fill_style = "rgb(170 235 250 / 0.14)"
  pen.fill_rect(-grid.half_width, -grid.half_height, 2.0 * grid.half_width, 2.0 * grid.half_height)
  for pocket, at in grid.centers {
    pen.save()
    pen.transform(grid.pocket_radius, 0, 0, grid.pocket_radius, at.x, at.y)
    pockets.draw(pen, sprites, bench, pocket)
    pen.restore()
  }

  for grip in bench.grips { fingertip.draw(pen, grip.at, ramp(grip.seconds, 0.0, 0.2)) }
  if bench.grips.is_empty() and aim is some(at) { fingertip.draw(pen, at, 0.0) }
}

fn look_through(pen: CanvasRenderingContext2D, camera: Camera) {
  (straight, crossed) = if camera.is_upright() {
    (0.0, camera.scale())
  } else {
    (camera.scale(), 0.0)
  }

  pen.set_transform(straight, crossed, crossed, straight, camera.width / 2.0, camera.height / 2.0)
}
