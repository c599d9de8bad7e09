// Playing with a mouse, a pen or fingers on the stage.
import ./play
import ./vector { Vector }
import ./viewport

pub fn pressed(event: PointerEvent) {
  if event.button != 0 { return }
  moved(event)
  play.hold(event.id, place_of(event), viewport.camera)
}

pub fn moved(event: PointerEvent) {
  play.aim_at(if event.touch { none } else { place_of(event) })
  play.move(event.id, place_of(event))
}

pub fn lifted(event: PointerEvent) { play.release(event.id) }

pub fn left() { play.aim_at(none) }

// This uses the picture's own camera, so the two can't disagree about which way the sheet lies.
fn place_of(event: PointerEvent) -> Vector {
  camera = viewport.camera
  camera.to_sheet(Vector { x: event.x, y: event.y } * (camera.width / event.width))
}
