// Playing from the keyboard: the shortcuts, the arrows and Space.
import widgets/shortcuts { Command, Keys }
import ./focus
import ./grip { Grip }
import ./play
import ./roll
import ./tool { Tool }
import ./vector { Vector }
import ./viewport

// Space holds the sheet as a pointer would, under an id that no pointer has.
const space_id = -2

pub type Shortcut = choose(Tool) | next_roll | next_sheet | lamp | sound | help

fn command_for(tool: Tool, keys: Keys) -> Command<Shortcut> {
  Command { id: :choose(tool), label: tool.label, keys }
}

pub const commands: List<Command<Shortcut>> = [
  command_for(:finger, "1"),
  command_for(:pin, "2"),
  command_for(:wring, "3"),
  command_for(:needle, "4"),
  Command { id: :next_roll, label: "Next roll", keys: "r" },
  Command { id: :next_sheet, label: "New sheet", keys: "n" },
  Command { id: :lamp, label: "Lamp", keys: "l" },
  Command { id: :sound, label: "Sound", keys: "s" },
  Command { id: :help, label: "Help", keys: "?" },
]

claim every command in commands { (command.id == :next_sheet) == (command.keys == "n") }

pub var is_help_open = false
var listener = shortcuts.Listener()

pub fn show_help(is_shown: Bool) {
  @is_help_open = is_shown

  // The dialog takes the keys, so the sheet wouldn't hear of one being let go.
  play.release_all()
}

// A key that has gone down anywhere on the page.
pub fn pressed(event: KeyEvent) {
  // Space belongs to whatever has the focus, and to the sheet if nothing has.
  if event.key == " " and event.target_is_self { return press_space(event) }

  if arrow(event.key) is some(direction) and not (event.alt or event.ctrl or event.meta) {
    event.prevent_default()
    step_aim(direction)
    return
  }

  if not event.repeat { run_shortcut(event) }
}

pub fn run_shortcut(event: KeyEvent) {
  claim before play.next_sheet() {
    last shortcuts.Listener.press<Shortcut>(_, event, commands) returned some(:next_sheet)
  }

  shortcut = @listener.press(event, commands) else return
  match shortcut {
    :choose(tool) => play.choose(tool)
    :next_roll => play.choose_roll(roll.next_roll(play.bench.roll))
    :next_sheet => play.next_sheet()
    :lamp => play.toggle_lamp()
    :sound => play.toggle_sound()
    :help => show_help(true)
  }
}

table arrow(key: Str) -> Vector? {
  "ArrowLeft"  => Vector { x: -1.0 }
  "ArrowRight" => Vector { x: 1.0 }
  "ArrowUp"    => Vector { y: -1.0 }
  "ArrowDown"  => Vector { y: 1.0 }
  else         => none
}

// Moves the aim by one pocket, in a direction on the screen.
fn step_aim(direction: Vector) {
  // A pointer may have moved the aim since Space went down.
  from = space_grip()?.at else current_aim()
  place = play.bench.roll.grid.step(from, viewport.camera.turn(direction))
  play.aim_at(place)
  play.move(space_id, place)
  focus.after_playing_by_key()
}

// With nothing aimed at, the keys start from the middle pocket.
fn current_aim() -> Vector {
  grid = play.bench.roll.grid
  play.aim else grid.centers[grid.pocket_at(grid.columns / 2, (grid.rows - 1) / 2)]
}

pub fn pressed_on_sheet(event: KeyEvent) {
  if event.key == " " { press_space(event) }
}

pub fn lifted_on_sheet(event: KeyEvent) {
  if event.key == " " { release_space() }
}

fn press_space(event: KeyEvent) {
  event.prevent_default()
  if event.repeat { return }
  place = current_aim()
  play.aim_at(place)
  play.hold(space_id, place, viewport.camera)
  focus.after_playing_by_key()
}

pub fn release_space() { play.release(space_id) }

pub fn is_holding_sheet() -> Bool { space_grip() is not none }

fn space_grip() -> Grip? { play.bench.grips.first_where(grip => grip.id == space_id) }
