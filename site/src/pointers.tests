// What a mouse or a finger presses, and when it lets go.
import test_tabs { css, wait }
import ./helpers {
  centers, color_at, counts, flat_among, open_roll, open_sheet, point_at, press, small_window,
  stand_back, touch,
}
import ./roll { Roll }
import ./vector { Vector }

with test_tabs

test "a pocket pops when it's held, not when it's tapped, and only once" {
  tab = open_sheet(1)
  press(tab, centers[71], 100ms)
  wait(300ms)
  expect counts(tab) == [160, 0, 0]
  press(tab, centers[71], 500ms)
  expect counts(tab) == [159, 0, 1]
  press(tab, centers[71], 500ms)
  expect counts(tab) == [159, 0, 1]
}

test "two fingers pop two pockets, on a phone that's held upright" {
  tab = open_sheet(1)
  tab.resize(390, 800)
  touch(tab, centers[71], finger: 1)
  touch(tab, centers[0], finger: 2)
  wait(500ms)
  expect counts(tab) == [158, 0, 2]
}

// This stage is a third of a pixel taller than it's wide, and the sheet is drawn lying across it.
test "a press pops the pocket under it on a stage that's all but square" {
  tab = open_sheet(1, size: (672, 900))
  pixel = Vector { x: 336.0, y: 336.0 } + centers[64] * (672.0 / 17.4)
  tab.point_at(css("#sheet"), pixel.x, pixel.y)
  tab.pointer_down()
  wait(500ms)
  expect counts(tab) == [159, 0, 1]
}

test "a fingertip pops a Jumbo from just inside its rim" {
  set_time_limit(2m)
  tab = open_roll(:jumbo, 1, size: small_window)
  press(tab, Roll.jumbo.grid.centers[0] - Vector { x: 0.63, y: 0.63 }, 10s)
  expect counts(tab) == [39, 0, 1] and flat_among(tab, :jumbo, [0, 1, 8]) == [0]
}

test "a fingertip covers several Fine pockets" {
  tab = open_roll(:fine, 1)
  grid = Roll.fine.grid
  press(tab, grid.centers[grid.pocket_at(11, 7)], 1s)
  expect counts(tab)[2] >= 3 and counts(tab).sum() == 360
  row = List.filled_by(7, i => grid.pocket_at(8 + i, 7))
  expect flat_among(tab, :fine, row) == row[2..5]
}

test "a touch that's interrupted stops pressing" {
  tab = open_sheet(1)
  touch(tab, centers[71])
  wait(100ms)
  tab.cancel_touch()
  wait(1s)
  expect counts(tab) == [160, 0, 0]
}

test "hovering and the right button press nothing" {
  tab = open_sheet(1)
  point_at(tab, centers[71])
  tab.right_click(css("#sheet"))
  wait(1s)
  expect counts(tab) == [160, 0, 0]
}

// A click is too short to pop anything, but it would put the pin down.
test "the right button doesn't move the pin from where it was left" {
  tab = open_sheet(1)
  tab.click("Rolling pin")
  press(tab, Vector { x: -7.0 }, 50ms)
  stand_back(tab)
  tab.right_click(css("#sheet"))
  stand_back(tab)
  expect color_at(tab, Vector { x: -7.0 }).a == 255 and color_at(tab, Vector {}).a < 255
}

test "a press doesn't go on after the player has left the tab" {
  tab = open_sheet(1)
  point_at(tab, centers[71])
  tab.pointer_down()
  wait(100ms)
  tab.hide()
  wait(5s)
  tab.show()
  wait(1s)
  expect counts(tab) == [160, 0, 0]
}
