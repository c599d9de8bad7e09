// The canvas, with its frames and its pointer.
import browser
import ./camera { Camera }
import ./paint/scene { Scene }
import ./paint/sprites { Sprites }
import ./play
import ./vector { Vector }

// A hidden tab gets no frames, so a long gap counts as a short one.
const longest_frame_ms = 50.0

// A denser screen than this would cost more to paint, and look no better.
const highest_pixel_ratio = 2.0

fn animate(canvas: HTMLCanvasElement) {
  pen = canvas.get_context("2d") else return
  sprites = Sprites()
  var last_frame = await Window.next_frame()
  var painted: (Camera, Int)? = none
  loop {
    now = await Window.next_frame()
    play.advance(min(now - last_frame, longest_frame_ms) / 1000.0)
    last_frame = now

    // A sheet that's left alone isn't painted again, which spares a battery.
    camera = fit(canvas)
    if painted != (camera, play.revision) {
      Scene {
        bench: play.bench,
        puffs: play.recent_puffs,
        aim: play.aim,
        feed: play.feeding,
        is_lamp_on: play.is_lamp_on,
      }.draw(pen, camera, sprites)

      painted = (camera, play.revision)
    }
  }
}

// Gives the canvas a pixel for each of the screen's.
fn fit(canvas: HTMLCanvasElement) -> Camera {
  ratio = min(window.device_pixel_ratio, highest_pixel_ratio)
  width = (F64(canvas.client_width) * ratio).to_int_clamped(low: 1)
  height = (F64(canvas.client_height) * ratio).to_int_clamped(low: 1)

  // Setting a size wipes the canvas, even if it's the same size.
  if canvas.width != width { canvas.width = width }
  if canvas.height != height { canvas.height = height }
  Camera { width: F64(width), height: F64(height) }
}

fn place_of(event: PointerEvent) -> Vector {
  Camera { width: event.width, height: event.height }.to_sheet(Vector { x: event.x, y: event.y })
}

fn pointer_moved(event: PointerEvent) {
  play.aim_at(if event.touch { none } else { place_of(event) })
  play.move(event.id, place_of(event))
}

fn pointer_pressed(event: PointerEvent) {
  if event.button != 0 { return }
  pointer_moved(event)
  play.hold(event.id, place_of(event))
}

pub view Stage() {
  <canvas
    role="img"
    aria-label="The sheet"
    on.mount={await animate(element)}
    on.pointerdown={pointer_pressed(event)}
    on.pointermove={pointer_moved(event)}
    on.pointerup={play.release(event.id)}
    on.pointercancel={play.release(event.id)}
    on.pointerleave={play.aim_at(none)}
    on.contextmenu.prevent={}
  ></canvas>
}
