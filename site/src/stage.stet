// The canvas, with its frames, its pointers and the Space key.
import browser
import ./painter
import ./play
import ./vector { Vector }
import ./viewport

// A hidden tab gets no frames, so a long gap counts as a short one.
const longest_frame_ms = 50.0

// The keyboard holds the sheet as a pointer would, under an id that no pointer has.
const keyboard = -2

fn animate(canvas: HTMLCanvasElement) {
  pen = canvas.get_context("2d") else return
  viewport.fit(canvas)
  painter.set_up(canvas, viewport.camera)
  var last_frame = await Window.next_frame()
  loop {
    now = await Window.next_frame()
    play.advance(min(now - last_frame, longest_frame_ms) / 1000.0, viewport.camera)
    last_frame = now
    viewport.fit(canvas)
    painter.paint_if_changed(pen, viewport.camera)
  }
}

// This uses the picture's own camera, so the two can't disagree about which way the sheet lies.
fn place_of(event: PointerEvent) -> Vector {
  viewport.camera.to_sheet(
    Vector { x: event.x, y: event.y } * (viewport.camera.width / event.width)
  )
}

fn pointer_moved(event: PointerEvent) {
  play.aim_at(if event.touch { none } else { place_of(event) })
  play.move(event.id, place_of(event))
}

fn pointer_pressed(event: PointerEvent) {
  if event.button != 0 { return }
  pointer_moved(event)
  play.hold(event.id, place_of(event), viewport.camera)
}

fn first_aim() -> Vector {
  grid = play.bench.roll.grid
  grid.centers[grid.pocket_at(grid.columns / 2, (grid.rows - 1) / 2)]
}

// Moves the aim by one pocket, in a direction on the screen.
pub fn step_aim(direction: Vector) {
  // A pointer may have moved the aim since Space went down.
  held = play.bench.grips.first_where(grip => grip.id == keyboard)
  place = play.bench.roll.grid.step(
    held?.at else play.aim else first_aim(),
    viewport.camera.turn(direction),
  )
  play.aim_at(place)
  play.move(keyboard, place)
  Window.focus("sheet")
}

pub fn space_pressed(event: KeyEvent) {
  event.prevent_default()
  if event.repeat { return }
  place = play.aim else first_aim()
  play.aim_at(place)
  play.hold(keyboard, place, viewport.camera)

  // The sheet needs the focus to hear of the key being let go.
  Window.focus("sheet")
}

// A button that a pointer presses mustn't have the focus, or Space and Enter would work it. The
// page may never hear of that press ending, so the focus moves as it begins.
task keep_focus_off_buttons {
  window.on_mousedown(press => mouse_went_down(press), capture: true)
  window.on_pointerdown(press => pointer_went_down(press), capture: true)
}

// A screen reader's press has a count of 0, and is left alone as a key's is.
fn mouse_went_down(press: MouseEvent) {
  if press.detail == 0 or not is_on_button(press) { return }
  press.prevent_default()
  take_focus()
}

// A touch that's called off has no mousedown, but Tab may have reached its button before.
fn pointer_went_down(press: browser.PointerEvent) {
  if press.pointer_type is "touch" | "pen" and is_on_button(press) { take_focus() }
}

fn is_on_button(press: Event) -> Bool { press.target?.as<Element>()?.closest("button") is not none }

// Nothing behind a dialog can take the focus, so its heading stands in for the sheet.
fn take_focus() {
  heir = document.query_selector("dialog[open] h2") else document.query_selector("#sheet")
  heir?.focus(focus_visible: false, prevent_scroll: true)

  // Space lets go, as it would if the button had taken the focus.
  if play.bench.grips.any(grip => grip.id == keyboard) { play.release(keyboard) }
}

pub view Stage() {
  <div
    id="sheet"
    role="application"
    tabindex="0"
    aria-label="The sheet. The arrow keys aim, and Space presses."
    on.pointerdown={pointer_pressed(event)}
    on.pointermove={pointer_moved(event)}
    on.pointerup={play.release(event.id)}
    on.pointercancel={play.release(event.id)}
    on.pointerleave={play.aim_at(none)}
    on.keydown={if event.key == " " { space_pressed(event) }}
    on.keyup={if event.key == " " { play.release(keyboard) }}
    on.blur={play.release(keyboard)}
    on.contextmenu.prevent={}
  >
    <canvas on.mount={await animate(element)}></canvas>
  </div>
}
