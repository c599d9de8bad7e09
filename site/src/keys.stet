// Playing from the keyboard.
import widgets/shortcuts { Command }
import ./play
import ./roll
import ./stage
import ./tool { Tool }
import ./vector { Vector }

pub type Shortcut = choose(Tool) | next_roll | next_sheet | lamp | sound | help

pub const commands: List<Command<Shortcut>> = [
  Command { id: :choose(:finger), label: "Fingertip", keys: "1" },
  Command { id: :choose(:pin), label: "Rolling pin", keys: "2" },
  Command { id: :choose(:wring), label: "Wring", keys: "3" },
  Command { id: :choose(:needle), label: "Needle", keys: "4" },
  Command { id: :next_roll, label: "Next roll", keys: "r" },
  Command { id: :next_sheet, label: "New sheet", keys: "n" },
  Command { id: :lamp, label: "Lamp", keys: "l" },
  Command { id: :sound, label: "Sound", keys: "s" },
  Command { id: :help, label: "Help", keys: "?" },
]

claim every command in commands { (command.id == :next_sheet) == (command.keys == "n") }

pub var is_help_open = false
var listener = shortcuts.Listener()

pub fn show_help(is_shown: Bool) {
  @is_help_open = is_shown

  // The dialog takes the keys, so the sheet wouldn't hear of one being let go.
  play.release_all()
}

pub fn pressed(event: KeyEvent) {
  // Space belongs to whatever has the focus, and to the sheet if nothing has.
  if event.key == " " and event.target_is_self { return stage.space_pressed(event) }

  if arrow(event.key) is some(direction) and not (event.alt or event.ctrl or event.meta) {
    event.prevent_default()
    stage.step_aim(direction)
    return
  }

  if not event.repeat { run_shortcut(event) }
}

pub fn run_shortcut(event: KeyEvent) {
  claim before play.next_sheet() {
    last shortcuts.Listener.press<Shortcut>(_, event, commands) returned some(:next_sheet)
  }

  shortcut = @listener.press(event, commands) else return
  match shortcut {
    :choose(tool) => play.choose(tool)
    :next_roll => play.choose_roll(roll.roll_after(play.bench.roll))
    :next_sheet => play.next_sheet()
    :lamp => play.toggle_lamp()
    :sound => play.toggle_sound()
    :help => show_help(true)
  }
}

table arrow(key: Str) -> Vector? {
  "ArrowLeft"  => Vector { x: -1.0 }
  "ArrowRight" => Vector { x: 1.0 }
  "ArrowUp"    => Vector { y: -1.0 }
  "ArrowDown"  => Vector { y: 1.0 }
  else         => none
}
