import test_tabs { TestColor, css, wait }
import ./helpers {
  centers, color_at, color_at_pixel, counts, is_amber, open_sheet, point_at, press, small_window,
  stand_back, touch,
}
import ./tool { Tool }
import ./vector { Vector }

with test_tabs

test "the page opens on a whole sheet of clear film" {
  tab = open_sheet(1)
  expect tab.is_visible("Sheet no. 1") and counts(tab) == [160, 0, 0]
  expect color_at(tab, Vector { x: 8.6 }).a == 0
  expect 0 < color_at(tab, centers[71]).a < 128
}

test "a pocket pops when it's held, not when it's tapped, and only once" {
  tab = open_sheet(1)
  press(tab, centers[71], 100ms)
  wait(300ms)
  expect counts(tab) == [160, 0, 0]
  press(tab, centers[71], 500ms)
  expect counts(tab) == [159, 0, 1]
  press(tab, centers[71], 500ms)
  expect counts(tab) == [159, 0, 1]
}

test "the pocket that was pressed is the one that's drawn flat" {
  tab = open_sheet(1)
  shoulder = Vector { x: -0.28, y: -0.28 }
  (pressed, other) = (centers[71] + shoulder, centers[88] + shoulder)
  (pressed_before, other_before) = (color_at(tab, pressed), color_at(tab, other))
  press(tab, centers[71], 500ms)
  stand_back(tab)
  expect color_at(tab, pressed).a < pressed_before.a - 30
  expect color_at(tab, other) == other_before
}

test "two fingers pop two pockets, on a phone that's held upright" {
  tab = open_sheet(1)
  tab.resize(390, 800)
  touch(tab, centers[71], finger: 1)
  touch(tab, centers[0], finger: 2)
  wait(500ms)
  expect counts(tab) == [158, 0, 2]
}

// This stage is a third of a pixel taller than it's wide, and the sheet is drawn lying across it.
test "a press pops the pocket under it on a stage that's all but square" {
  tab = open_sheet(1, size: (672, 900))
  pixel = Vector { x: 336.0, y: 336.0 } + centers[64] * (672.0 / 17.4)
  tab.point_at(css("#sheet"), pixel.x, pixel.y)
  tab.pointer_down()
  wait(500ms)
  expect counts(tab) == [159, 0, 1]
}

test "a tool is drawn under the pointer, whatever the stage's shape and the screen's density" {
  set_time_limit(2m)
  tab = open_sheet(1)
  tab.click("Rolling pin")
  for (width, height) in [(400, 600), (700, 900)] {
    tab.resize(width, height)
    side = tab.bounding_box(css("#sheet")).height.to_int_clamped(low: 1)
    for extra in [-30, 0, 1, 200] {
      for pixel_ratio in [1.0, 1.25, 3.0] {
        tab.resize(side + extra, height, pixel_ratio: pixel_ratio)
        wait(100ms)
        tab.point_at(css("#sheet"), 60.0, 250.0)
        wait(50ms)
        expect color_at_pixel(tab, Vector { x: 60.0, y: 250.0 }).a == 255
        tab.hover(css("h1"))
      }
    }
  }
}

test "a touch that's interrupted stops pressing" {
  tab = open_sheet(1)
  touch(tab, centers[71])
  wait(100ms)
  tab.cancel_touch()
  wait(1s)
  expect counts(tab) == [160, 0, 0]
}

test "hovering and the right button press nothing" {
  tab = open_sheet(1)
  point_at(tab, centers[71])
  tab.right_click(css("#sheet"))
  wait(1s)
  expect counts(tab) == [160, 0, 0]
}

// A click is too short to pop anything, but it would put the pin down.
test "the right button doesn't move the pin from where it was left" {
  tab = open_sheet(1)
  tab.click("Rolling pin")
  press(tab, Vector { x: -7.0 }, 50ms)
  stand_back(tab)
  tab.right_click(css("#sheet"))
  stand_back(tab)
  expect color_at(tab, Vector { x: -7.0 }).a == 255 and color_at(tab, Vector {}).a < 255
}

// On sheet 1, the seam between pockets 52 and 53 opens at 74 kilopascals, and their tops hold 181.
test "a weak seam joins two pockets, which are drawn in amber and then go flat together" {
  tab = open_sheet(1)
  press(tab, centers[53], 300ms)
  stand_back(tab)
  expect counts(tab) == [158, 2, 0]
  expect [51, 52, 53, 54].filter(pocket => is_amber(color_at(tab, centers[pocket]))) == [52, 53]
  expect is_amber(color_at(tab, (centers[52] + centers[53]) / 2.0))

  press(tab, centers[52], 800ms)
  stand_back(tab)
  expect counts(tab) == [158, 0, 2]
  expect not is_amber(color_at(tab, centers[52])) and not is_amber(color_at(tab, centers[53]))
}

test "a pocket flattens and spreads as it's pressed, and springs back" {
  tab = open_sheet(1)
  just_outside = centers[71] + Vector { x: -0.46, y: -0.265 }
  before = color_at(tab, just_outside)
  point_at(tab, centers[71])
  tab.pointer_down()
  wait(250ms)
  expect color_at(tab, just_outside).a > before.a + 80
  tab.pointer_up()
  stand_back(tab)
  expect color_at(tab, just_outside) == before
}

test "the rolling pin is drawn where it's driven, and pops only what it has rolled over" {
  tab = open_sheet(1)
  tab.click("Rolling pin")
  expect tab.attribute("Rolling pin", "aria-pressed") == "true"
  point_at(tab, Vector { x: -7.0 })
  wait(500ms)
  expect counts(tab) == [160, 0, 0] and color_at(tab, Vector { x: -7.0 }).a == 255

  tab.pointer_down()
  point_at(tab, Vector { x: -3.0 })
  wait(1500ms)
  expect color_at(tab, Vector { x: -3.0 }).a == 255 and color_at(tab, Vector { x: -7.0 }).a < 255

  // Its lane is six rows wide, and reaches six columns or so.
  expect 15 <= counts(tab)[2] <= 36 and counts(tab).sum() == 160
}

test "a drag wrings the sheet into a rope, which lies flat again when it's let go" {
  tab = open_sheet(1)
  top_middle = Vector { y: -4.0 }
  before = color_at(tab, top_middle)
  tab.click("Wring")
  point_at(tab, Vector { x: -2.0, y: 3.0 })
  tab.pointer_down()
  point_at(tab, Vector { x: 1.5, y: 3.0 })
  wait(2s)
  expect color_at(tab, top_middle).a == 0 and color_at(tab, Vector {}).a > 200
  expect counts(tab)[2] > 10 and counts(tab).sum() == 160

  tab.pointer_up()
  stand_back(tab)
  expect color_at(tab, top_middle).a > before.a / 3
    and color_at(tab, Vector { x: 7.9, y: 4.4 }).a > 0
}

fn is_solid_and_light(color: TestColor) -> Bool { color.a == 255 and color.r > 120 }

test "the rope's dial hovers as a solid knob, and not as a dark disc" {
  tab = open_sheet(1)
  tab.click("Wring")
  point_at(tab, centers[71])
  wait(100ms)
  for (x, y) in [(0.0, 0.0), (-0.25, 0.0), (0.0, -0.25)] {
    expect is_solid_and_light(color_at(tab, centers[71] + Vector { x, y }))
  }
}

test "no tool darkens the sheet under the pointer as a hole would, hovering or held" {
  tab = open_sheet(1, size: small_window)
  for tool in Tool.all {
    tab.click(tool.label)
    point_at(tab, centers[71])
    wait(100ms)
    hovering = color_at(tab, centers[71])
    tab.pointer_down()
    wait(50ms)
    held = color_at(tab, centers[71])
    tab.pointer_up()
    expect min(hovering.r, held.r) > 120
  }
}

test "random clicks and keys break nothing" {
  set_time_limit(2m)
  tab = open_sheet(1)
  tab.resize(700, 500)
  tab.run_random_steps(30)
}

// The film itself is blue-green, so only a rainbow has a band with more red in it than green.
test "film shows a rainbow as it nears its limit, and not before" {
  tab = open_sheet(1)
  band = List.filled_by(8, i => centers[71] + Vector { x: -0.42 - 0.015 * F64(i) })
  point_at(tab, centers[71])
  tab.pointer_down()
  wait(100ms)
  expect band.map(place => color_at(tab, place)).all(color => color.r <= color.g)
  wait(150ms)
  expect band.map(place => color_at(tab, place)).any(color => color.r > color.g + 20)
}

test "a press doesn't go on after the player has left the tab" {
  tab = open_sheet(1)
  point_at(tab, centers[71])
  tab.pointer_down()
  wait(100ms)
  tab.hide()
  wait(5s)
  tab.show()
  wait(1s)
  expect counts(tab) == [160, 0, 0]
}

test "a frame that comes late doesn't turn a touch into a long press" {
  tab = open_sheet(1)
  tab.set_frame_rate(1)
  press(tab, centers[71], 2s)
  expect counts(tab) == [160, 0, 0]
  press(tab, centers[71], 10s)
  expect counts(tab) == [159, 0, 1]
}
