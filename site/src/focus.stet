// Who gets the focus. Space and Enter work whatever has it, so a button only has it while the
// player is going by Tab. Otherwise it's the sheet's.
import browser
import ./keys

pub const sheet_id = "sheet"

// The sheet needs the focus to hear of Space being let go.
pub fn after_playing_by_key() { Window.focus(sheet_id) }

// The focus goes back to where it was before the dialog, unless a pointer has been used since.
pub fn after_dialog(was_pointer_used: Bool) {
  if was_pointer_used { Window.focus(sheet_id) }
}

// The page may never hear of a pointer's press ending, so the focus moves as the press begins.
task keep_off_pressed_buttons {
  window.on_mousedown(press => guard_against_mouse(press), capture: true)
  window.on_pointerdown(press => guard_against_touch(press), capture: true)
}

// A screen reader's press has a count of 0, and is left alone as a key's is.
fn guard_against_mouse(press: MouseEvent) {
  if press.detail == 0 or not is_on_button(press) { return }
  press.prevent_default()
  take_from_buttons()
}

// A touch that's called off has no mousedown, but Tab may have reached its button before.
fn guard_against_touch(press: browser.PointerEvent) {
  if press.pointer_type is "touch" | "pen" and is_on_button(press) { take_from_buttons() }
}

fn is_on_button(press: Event) -> Bool { press.target?.as<Element>()?.closest("button") is not none }

// Nothing behind a dialog can take the focus, so what the dialog opens on stands in for the sheet.
fn take_from_buttons() {
  heir =
    document.query_selector("dialog[open] [autofocus]") else document.get_element_by_id(sheet_id)
  heir?.focus(focus_visible: false, prevent_scroll: true)

  // Space lets go, as it would if the button had taken the focus.
  if keys.is_holding_sheet() { keys.release_space() }
}
