import test_tabs { css, wait }
import ./helpers {
  centers, color_at, counts, flat_among, is_amber, open_roll, open_sheet, point_at, sheet_in_play,
  touch,
}
import ./roll { Roll }

with test_tabs

// The aim starts at pocket 72. On sheet 1, pocket 53 has a weak seam to pocket 52.
test "the arrows aim at a pocket, and Space presses it for as long as it's held" {
  tab = open_sheet(1)
  for key in ["up", "left", "left", "left"] { tab.press(key) }
  tab.key_down("space")
  wait(150ms)

  // A held key repeats, which mustn't start the press again.
  tab.key_repeat("space")
  wait(150ms)
  tab.key_up("space")
  wait(1s)
  expect counts(tab) == [158, 2, 0] and is_amber(color_at(tab, centers[52]))
}

test "the down and right arrows undo the up and left ones" {
  tab = open_sheet(1)
  for key in ["up", "up", "down", "left", "left", "left", "left", "right"] { tab.press(key) }
  tab.key_down("space")
  wait(300ms)
  expect counts(tab) == [158, 2, 0] and is_amber(color_at(tab, centers[52]))
}

test "an arrow moves the aim by one pocket of the roll in play" {
  (roll, column, row) = each((Roll.fine, 9, 6), (Roll.jumbo, 1, 1))
  tab = open_roll(roll, 1)
  for key in ["up", "left", "left", "left"] { tab.press(key) }
  tab.key_down("space")
  while counts(tab)[2] == 0 { wait(50ms) }
  tab.key_up("space")
  aimed = roll.grid.pocket_at(column, row)
  expect flat_among(tab, roll, [aimed - 1, aimed, aimed + 1]) == [aimed]
}

test "the arrows follow the screen when the sheet is upright" {
  tab = open_sheet(1, size: (390, 800))
  for key in ["left", "up", "up", "up"] { tab.press(key) }
  tab.key_down("space")
  wait(300ms)
  expect counts(tab) == [158, 2, 0] and is_amber(color_at(tab, centers[52]))
}

test "holding Space and using the arrows rolls and wrings" {
  tab = open_sheet(1)
  tab.resize(700, 500)
  tab.press(each("2", "3"))
  tab.press("left")
  tab.key_down("space")
  for _ in 0..4 { tab.press("right") }
  wait(2s)
  expect counts(tab)[2] > 15
}

test "Space and the arrows roll the pin on a page that has just opened" {
  tab = open_sheet(1)
  tab.resize(700, 500)
  tab.press("2")
  tab.key_down("space")
  for _ in 0..4 { tab.press("right") }
  wait(2s)
  expect counts(tab)[2] > 15
}

test "a nudge of the mouse doesn't turn one arrow's twist into a tight rope" {
  tab = open_sheet(1)
  tab.resize(700, 500)
  for key in ["3", "left"] { tab.press(key) }
  tab.key_down("space")
  point_at(tab, centers[0])
  tab.press("right")
  wait(1500ms)
  expect counts(tab) == [160, 0, 0]
}

type Stray = hover | leave | touch

// The press starts on pocket 54, and joins 53 to 52 if it moves there.
test "an arrow moves a held press by one pocket, whatever a pointer has done meanwhile" {
  tab = open_sheet(1)
  tab.resize(700, 500)
  point_at(tab, centers[72])
  for key in ["up", "left", "left"] { tab.press(key) }
  tab.key_down("space")
  match each(Stray.hover, Stray.leave, Stray.touch) {
    :hover => point_at(tab, centers[150])
    :leave => tab.hover(css("h1"))
    :touch => {
      touch(tab, centers[150])
      tab.finger_up()
    }
  }

  tab.press("left")
  wait(300ms)
  expect counts(tab) == [158, 2, 0] and is_amber(color_at(tab, centers[52]))
}

test "a held N brings one sheet, and an arrow doesn't move the aim if Ctrl is down" {
  set_time_limit(2m)
  tab = open_sheet(1)
  tab.key_down("n")
  for _ in 0..40 {
    wait(50ms)
    tab.key_repeat("n")
  }

  tab.key_up("n")
  expect sheet_in_play(tab) == "Regular 2: 160 0 0"
  for (key, expected) in [("4", [159, 0, 1]), ("ctrl+right", [159, 0, 1]), ("right", [158, 0, 2])] {
    tab.press(key)
    tab.press("space")
    expect counts(tab) == expected
  }
}
