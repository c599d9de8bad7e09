import test_tabs { BrowserTab, css, role, wait }
import ./helpers {
  button_names, centers, color_at, counts, flat_among, hold_space, is_amber, open_roll, open_sheet,
  point_at, press, small_window, tab_to, touch,
}
import ./roll { Roll }

with test_tabs

// The aim starts at pocket 72. On sheet 1, pocket 53 has a weak seam to pocket 52.
test "the arrows aim at a pocket, and Space presses it for as long as it's held" {
  tab = open_sheet(1)
  for key in ["up", "left", "left", "left"] { tab.press(key) }
  tab.key_down("space")
  wait(150ms)

  // A held key repeats, which mustn't start the press again.
  tab.key_repeat("space")
  wait(150ms)
  tab.key_up("space")
  wait(1s)
  expect counts(tab) == [158, 2, 0] and is_amber(color_at(tab, centers[52]))
}

test "the down and right arrows undo the up and left ones" {
  tab = open_sheet(1)
  for key in ["up", "up", "down", "left", "left", "left", "left", "right"] { tab.press(key) }
  tab.key_down("space")
  wait(300ms)
  expect counts(tab) == [158, 2, 0] and is_amber(color_at(tab, centers[52]))
}

test "an arrow moves the aim by one pocket of the roll in play" {
  (roll, column, row) = each((Roll.fine, 9, 6), (Roll.jumbo, 1, 1))
  tab = open_roll(roll, 1)
  for key in ["up", "left", "left", "left"] { tab.press(key) }
  tab.key_down("space")
  while counts(tab)[2] == 0 { wait(50ms) }
  tab.key_up("space")
  aimed = roll.grid.pocket_at(column, row)
  expect flat_among(tab, roll, [aimed - 1, aimed, aimed + 1]) == [aimed]
}

test "the arrows follow the screen when the sheet is upright" {
  tab = open_sheet(1, size: (390, 800))
  for key in ["left", "up", "up", "up"] { tab.press(key) }
  tab.key_down("space")
  wait(300ms)
  expect counts(tab) == [158, 2, 0] and is_amber(color_at(tab, centers[52]))
}

test "a press ends when the focus leaves the sheet" {
  tab = open_sheet(1)
  tab.press("left")
  tab.key_down("space")
  wait(100ms)
  tab.press(each("tab", "?"))
  wait(1s)
  expect counts(tab) == [160, 0, 0]
}

test "a press of Space ends when a pointer presses a button" {
  tab = open_sheet(1)
  tab.key_down("space")
  wait(100ms)
  tab.click("Lamp")
  wait(1s)
  expect counts(tab) == [160, 0, 0]
}

test "holding Space and using the arrows rolls and wrings" {
  tab = open_sheet(1)
  tab.resize(700, 500)
  tab.press(each("2", "3"))
  tab.press("left")
  tab.key_down("space")
  for _ in 0..4 { tab.press("right") }
  wait(2s)
  expect counts(tab)[2] > 15
}

test "Space and the arrows roll the pin on a page that has just opened" {
  tab = open_sheet(1)
  tab.resize(700, 500)
  tab.press("2")
  tab.key_down("space")
  for _ in 0..4 { tab.press("right") }
  wait(2s)
  expect counts(tab)[2] > 15
}

type Prelude = nothing | shortcut | help | click_on_title | tab_to_sheet | shift_on_sheet

test "Space presses for as long as it's held, whenever no button has the focus" {
  set_time_limit(2m)
  tab = open_sheet(1)
  tab.resize(700, 500)
  match Prelude.all[each(0..Prelude.all.size)] {
    :nothing => {}
    :shortcut => tab.press("l")
    :help => for key in ["?", "escape"] { tab.press(key) }
    :click_on_title => {
      tab.press("tab")
      tab.click(css("h1"))
    }
    :tab_to_sheet => tab.press("tab")
    :shift_on_sheet => {
      tab.press("tab")
      tab.key_down("shift")
    }
  }

  for (time, popped) in [(100ms, 0), (500ms, 1)] {
    tab.key_down("space")
    wait(time)
    tab.key_up("space")
    wait(400ms)
    expect counts(tab)[2] == popped
  }
}

test "Space works a button that has the focus, and leaves the sheet alone" {
  tab = open_sheet(1)
  tab.focus("Lamp")
  tab.key_down("space")
  wait(500ms)
  tab.key_up("space")
  expect tab.attribute("Lamp", "aria-pressed") == "true" and counts(tab) == [160, 0, 0]
}

test "Space and the arrows roll the pin alike, whether it was chosen by a click or by its key" {
  tab = open_sheet(1)
  if each(true, false) { tab.click("Rolling pin") } else { tab.press("2") }
  tab.key_down("space")
  for _ in 0..4 { tab.press("right") }
  wait(2s)
  expect counts(tab) == [136, 2, 22]
}

test "after a click on New sheet, Space presses that sheet and doesn't bring another" {
  tab = open_sheet(1)
  tab.click("New sheet")
  wait(1s)
  hold_space(tab)
  expect tab.is_visible("Sheet no. 2") and counts(tab) == [159, 0, 1]
}

test "after the help is closed with the mouse, Space presses the sheet and doesn't open it again" {
  tab = open_sheet(1)
  tab.click("Help")
  expect tab.is_visible("How it works")
  tab.click("Back to the bubbles")
  hold_space(tab)
  expect not tab.is_visible("How it works") and counts(tab) == [159, 0, 1]
}

test "a button that was reached by Tab is worked by Space, and keeps the focus" {
  tab = open_sheet(1)
  tab_to(tab, "Lamp")
  hold_space(tab)
  lamp = role(:button, "Lamp")
  expect tab.attribute(lamp, "aria-pressed") == "true" and tab.is_focused(lamp)
  expect counts(tab) == [160, 0, 0]
}

type Way = click | tap | space | enter

fn Way.is_pointer(self) -> Bool { self is :click | :tap }

fn work(tab: BrowserTab, button: Str, way: Way) {
  match way {
    :click => tab.click(role(:button, button))
    :tap => tab.tap(role(:button, button))
    :space | :enter => {
      tab_to(tab, button)
      tab.press(way.name)
    }
  }
}

// Each button changes one of these.
fn shown(tab: BrowserTab) -> List<Text> {
  tab.texts(css("hgroup span:first-child, [aria-pressed=true], h2"))
}

// This goes by the key, which leaves the focus where it is.
fn return_to_regular(tab: BrowserTab) {
  while tab.attribute("Regular", "aria-pressed") != "true" { tab.press("r") }
}

test "every button works alike by any means, and then has Space only if a key worked it" {
  set_time_limit(8m)
  buttons = button_names()
  tab = open_sheet(1)
  tab.resize(400, 400)
  tab.set_reduced_motion(true)
  for button in buttons {
    var outcomes = Set<List<Text>>()
    for way in Way.all {
      for key in tab.stored_keys(:local) { tab.store(:local, key, none) }
      tab.visit("/?sheet=1")
      tab.press(if button == "Wring" { "2" } else { "3" })
      if button == "Regular" { tab.press("r") }

      // A pointer has to take Space from a button that Tab had reached, too.
      tab_to(tab, "Lamp")
      before = shown(tab)
      work(tab, button, way)
      expect shown(tab) != before
      outcomes.add(shown(tab))
      if tab.is_visible("How it works") { tab.press("escape") }
      if way.is_pointer() {
        tab.press("1")
        return_to_regular(tab)
        hold_space(tab)
        expect counts(tab) == [159, 0, 1]
      } else {
        expect tab.is_focused(role(:button, button))
      }
    }

    expect outcomes.size == 1
  }
}

type Exit = button(Way) | escape | click_outside

test "once the help has closed, Space presses the sheet if a pointer opened or closed it" {
  set_time_limit(2m)
  tab = open_sheet(1)
  entrance = each(Way.click, Way.tap, Way.enter)
  work(tab, "Help", entrance)
  exit = each(
    Exit.button(:click),
    Exit.button(:tap),
    Exit.button(:space),
    Exit.escape,
    Exit.click_outside,
  )
  match exit {
    :button(way) => work(tab, "Back to the bubbles", way)
    :escape => tab.press("escape")
    :click_outside => {
      tab.point_at(css("dialog"), -20.0, 100.0)
      tab.pointer_down()
      tab.pointer_up()
    }
  }

  expect not tab.is_visible("How it works")
  is_by_keys = entrance == :enter and exit is :button(:space) | :escape
  hold_space(tab)
  expect tab.is_visible("How it works") == is_by_keys
  expect counts(tab) == if is_by_keys { [160, 0, 0] } else { [159, 0, 1] }
}

test "a nudge of the mouse doesn't turn one arrow's twist into a tight rope" {
  tab = open_sheet(1)
  tab.resize(700, 500)
  for key in ["3", "left"] { tab.press(key) }
  tab.key_down("space")
  point_at(tab, centers[0])
  tab.press("right")
  wait(1500ms)
  expect counts(tab) == [160, 0, 0]
}

type Stray = hover | leave | touch

// The press starts on pocket 54, and joins 53 to 52 if it moves there.
test "an arrow moves a held press by one pocket, whatever a pointer has done meanwhile" {
  tab = open_sheet(1)
  tab.resize(700, 500)
  point_at(tab, centers[72])
  for key in ["up", "left", "left"] { tab.press(key) }
  tab.key_down("space")
  match each(Stray.hover, Stray.leave, Stray.touch) {
    :hover => point_at(tab, centers[150])
    :leave => tab.hover(css("h1"))
    :touch => {
      touch(tab, centers[150])
      tab.finger_up()
    }
  }

  tab.press("left")
  wait(300ms)
  expect counts(tab) == [158, 2, 0] and is_amber(color_at(tab, centers[52]))
}

test "each key does what the help says" {
  tab = open_sheet(1)
  tab.press("?")
  expect tab.texts(css(".shortcuts dt")).size == 9
  expect tab.has_text(css(".help"), "R, which goes Fine, Regular, Jumbo and round again")
  tab.click("Back to the bubbles")
  for (key, label) in [
    ("2", "Rolling pin"), ("3", "Wring"), ("4", "Needle"), ("1", "Fingertip"), ("l", "Lamp"),
  ] {
    tab.press(key)
    expect tab.attribute(label, "aria-pressed") == "true"
  }

  tab.press("r")
  expect tab.attribute("Jumbo", "aria-pressed") == "true"
  tab.press("s")
  tab.press("n")
  expect tab.attribute("Sound", "aria-pressed") == "false" and tab.is_visible("Sheet no. 2")
  tab.click("Help")
  expect tab.is_visible("How it works")
  tab.press("escape")
  expect not tab.is_visible("How it works")
}

// Opens sheet 1, and pops the eighth pocket of its fifth row.
fn open_and_pop_one() -> BrowserTab {
  tab = open_sheet(1, size: small_window)
  press(tab, centers[71], 500ms)
  tab
}

fn expect_same_sheet(tab: BrowserTab) {
  wait(100ms)
  expect tab.is_visible("Sheet no. 1") and counts(tab) == [159, 0, 1]
}

test "no key but N takes a sheet away" {
  set_time_limit(2m)
  tab = open_and_pop_one()
  listed = commands.map(command => Text(command.keys))
  others = "abcdefghijklmopqrstuvwxyz0123456789".chars.map(char => "{char}")
    + ["enter", "escape", "backspace", "delete", "left", "right", "up", "down", "alt+n"]

  for key in (listed + others).filter(key => key != "n") {
    tab.press(key)
    if tab.is_visible("How it works") { tab.press("escape") }
    if key == "r" { return_to_regular(tab) }
    expect_same_sheet(tab)
  }

  tab.press("n")
  expect tab.is_visible("Sheet no. 2")
}

test "no button but New sheet takes a sheet away" {
  set_time_limit(2m)
  buttons = button_names()
  tab = open_and_pop_one()
  for button in buttons.filter(name => name != "New sheet") {
    for way in [Way.click, Way.enter] {
      work(tab, button, way)
      if tab.is_visible("How it works") { work(tab, "Back to the bubbles", way) }
      if button is "Fine" | "Jumbo" { return_to_regular(tab) }
      expect_same_sheet(tab)
    }
  }

  tab.click("New sheet")
  expect tab.is_visible("Sheet no. 2")
}
