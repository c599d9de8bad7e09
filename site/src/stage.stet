// The canvas, and the frames that move the play on.
import browser
import ./focus
import ./keys
import ./painter
import ./play
import ./pointers
import ./viewport

// A hidden tab gets no frames, so a long gap counts as a short one.
const longest_frame_ms = 50.0

fn animate(canvas: HTMLCanvasElement) {
  pen = canvas.get_context("2d") else return
  viewport.fit(canvas)
  painter.set_up(canvas, viewport.camera)
  var last_frame = await Window.next_frame()
  loop {
    now = await Window.next_frame()
    play.advance(min(now - last_frame, longest_frame_ms) / 1000.0, viewport.camera)
    last_frame = now
    viewport.fit(canvas)
    painter.paint_if_changed(pen, viewport.camera)
  }
}

pub view Stage() {
  <div
    id={focus.sheet_id}
    role="application"
    tabindex="0"
    aria-label="The sheet. The arrow keys aim, and Space presses."
    on.pointerdown={pointers.pressed(event)}
    on.pointermove={pointers.moved(event)}
    on.pointerup={pointers.lifted(event)}
    on.pointercancel={pointers.lifted(event)}
    on.pointerleave={pointers.left()}
    on.keydown={keys.pressed_on_sheet(event)}
    on.keyup={keys.lifted_on_sheet(event)}
    on.blur={keys.release_space()}
    on.contextmenu.prevent={}
  >
    <canvas on.mount={await animate(element)}></canvas>
  </div>
}
