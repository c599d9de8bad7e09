// What the canvas shows, and how its frames pass.
import test_tabs { BrowserTab, TestColor, css, wait }
import ./helpers {
  centers, color_at, color_at_pixel, counts, is_amber, open_roll, open_sheet, pixel_of, point_at,
  press, small_window, stand_back, touch,
}
import ./roll { Roll }
import ./tool { Tool }
import ./vector { Vector }

with test_tabs

test "the pocket that was pressed is the one that's drawn flat" {
  tab = open_sheet(1)
  shoulder = Vector { x: -0.28, y: -0.28 }
  (pressed, other) = (centers[71] + shoulder, centers[88] + shoulder)
  (pressed_before, other_before) = (color_at(tab, pressed), color_at(tab, other))
  press(tab, centers[71], 500ms)
  stand_back(tab)
  expect color_at(tab, pressed).a < pressed_before.a - 30
  expect color_at(tab, other) == other_before
}

test "a pocket flattens and spreads as it's pressed, and springs back" {
  tab = open_sheet(1)
  just_outside = centers[71] + Vector { x: -0.46, y: -0.265 }
  before = color_at(tab, just_outside)
  point_at(tab, centers[71])
  tab.pointer_down()
  wait(250ms)
  expect color_at(tab, just_outside).a > before.a + 80
  tab.pointer_up()
  stand_back(tab)
  expect color_at(tab, just_outside) == before
}

// The film itself is blue-green, so only a rainbow has a band with more red in it than green.
test "film shows a rainbow as it nears its limit, and not before" {
  tab = open_sheet(1)
  band = List.filled_by(8, i => centers[71] + Vector { x: -0.42 - 0.015 * F64(i) })
  point_at(tab, centers[71])
  tab.pointer_down()
  wait(100ms)
  expect band.map(place => color_at(tab, place)).all(color => color.r <= color.g)
  wait(150ms)
  expect band.map(place => color_at(tab, place)).any(color => color.r > color.g + 20)
}

// On sheet 1, the seam between pockets 52 and 53 opens at 74 kilopascals, and their tops hold 181.
test "a weak seam joins two pockets, which are drawn in amber and then go flat together" {
  tab = open_sheet(1)
  press(tab, centers[53], 300ms)
  stand_back(tab)
  expect counts(tab) == [158, 2, 0]
  expect [51, 52, 53, 54].filter(pocket => is_amber(color_at(tab, centers[pocket]))) == [52, 53]
  expect is_amber(color_at(tab, (centers[52] + centers[53]) / 2.0))

  press(tab, centers[52], 800ms)
  stand_back(tab)
  expect counts(tab) == [158, 0, 2]
  expect not is_amber(color_at(tab, centers[52])) and not is_amber(color_at(tab, centers[53]))
}

// The picture jumps from bare film to a bright wall at a pocket's rim. A blurred one climbs slowly.
fn sharpest_step(roll: Roll) -> Int {
  tab = open_roll(roll, 1, size: (2400, 1400))
  rim = pixel_of(tab, roll.grid.centers[0] - Vector { y: roll.grid.pocket_radius() })
  line = List.filled_by(16, i => color_at_pixel(tab, rim + Vector { y: F64(i - 8) }).a)
  tab.close()
  List.filled_by(15, i => line[i + 1] - line[i]).max() else 0
}

test "a pocket's rim is where it should be, and as crisp on every roll, on a large screen" {
  set_time_limit(2m)
  regular = sharpest_step(:regular)
  expect regular > 30
  for roll in [Roll.fine, Roll.jumbo] { expect sharpest_step(roll) >= regular * 4 / 5 }
}

test "a tool is drawn under the pointer, whatever the stage's shape and the screen's density" {
  set_time_limit(2m)
  tab = open_sheet(1)
  tab.click("Rolling pin")
  for (width, height) in [(400, 600), (700, 900)] {
    tab.resize(width, height)
    side = tab.bounding_box(css("#sheet")).height.to_int_clamped(low: 1)
    for extra in [-30, 0, 1, 200] {
      for pixel_ratio in [1.0, 1.25, 3.0] {
        tab.resize(side + extra, height, pixel_ratio: pixel_ratio)
        wait(100ms)
        tab.point_at(css("#sheet"), 60.0, 250.0)
        wait(50ms)
        expect color_at_pixel(tab, Vector { x: 60.0, y: 250.0 }).a == 255
        tab.hover(css("h1"))
      }
    }
  }
}

test "no tool darkens the sheet under the pointer as a hole would, hovering or held" {
  tab = open_sheet(1, size: small_window)
  for tool in Tool.all {
    tab.click(tool.label)
    point_at(tab, centers[71])
    wait(100ms)
    hovering = color_at(tab, centers[71])
    tab.pointer_down()
    wait(50ms)
    held = color_at(tab, centers[71])
    tab.pointer_up()
    expect min(hovering.r, held.r) > 120
  }
}

test "the rolling pin is drawn where it's driven, and pops only what it has rolled over" {
  tab = open_sheet(1)
  tab.click("Rolling pin")
  expect tab.attribute("Rolling pin", "aria-pressed") == "true"
  point_at(tab, Vector { x: -7.0 })
  wait(500ms)
  expect counts(tab) == [160, 0, 0] and color_at(tab, Vector { x: -7.0 }).a == 255

  tab.pointer_down()
  point_at(tab, Vector { x: -3.0 })
  wait(1500ms)
  expect color_at(tab, Vector { x: -3.0 }).a == 255 and color_at(tab, Vector { x: -7.0 }).a < 255

  // Its lane is six rows wide, and reaches six columns or so.
  expect 15 <= counts(tab)[2] <= 36 and counts(tab).sum() == 160
}

test "the pin is the same size on every roll" {
  tab = open_roll(each(Roll.fine, Roll.regular, Roll.jumbo), 1)
  tab.press("2")
  point_at(tab, Vector {})
  wait(100ms)
  expect color_at(tab, Vector { x: 0.45, y: 2.0 }).a == 255
  expect color_at(tab, Vector { x: -0.6, y: 2.0 }).a < 255
}

test "a drag wrings the sheet into a rope, which lies flat again when it's let go" {
  tab = open_sheet(1)
  top_middle = Vector { y: -4.0 }
  before = color_at(tab, top_middle)
  tab.click("Wring")
  point_at(tab, Vector { x: -2.0, y: 3.0 })
  tab.pointer_down()
  point_at(tab, Vector { x: 1.5, y: 3.0 })
  wait(2s)
  expect color_at(tab, top_middle).a == 0 and color_at(tab, Vector {}).a > 200
  expect counts(tab)[2] > 10 and counts(tab).sum() == 160

  tab.pointer_up()
  stand_back(tab)
  expect color_at(tab, top_middle).a > before.a / 3
    and color_at(tab, Vector { x: 7.9, y: 4.4 }).a > 0
}

fn is_solid_and_light(color: TestColor) -> Bool { color.a == 255 and color.r > 120 }

test "the rope's dial hovers as a solid knob, and not as a dark disc" {
  tab = open_sheet(1)
  tab.click("Wring")
  point_at(tab, centers[71])
  wait(100ms)
  for (x, y) in [(0.0, 0.0), (-0.25, 0.0), (0.0, -0.25)] {
    expect is_solid_and_light(color_at(tab, centers[71] + Vector { x, y }))
  }
}

fn is_steel(color: TestColor) -> Bool {
  color.a == 255 and color.r > 180 and (color.b - color.r).abs() < 30
}

// The needle runs down and to the right from its point.
fn has_point_at(tab: BrowserTab, place: Vector) -> Bool {
  along = Vector { x: 0.523, y: 0.853 }
  [0.25, 1.0, 2.0].all(distance => is_steel(color_at(tab, place + along * distance)))
    and color_at(tab, place - along * 0.12).a < 255
}

test "the needle is drawn with its point at the aim, and under each finger" {
  tab = open_sheet(1)
  tab.press("4")
  expect not has_point_at(tab, centers[71])
  point_at(tab, centers[71])
  wait(100ms)
  expect has_point_at(tab, centers[71])

  touch(tab, centers[20], finger: 1)
  touch(tab, centers[90], finger: 2)
  wait(1s)
  expect [20, 71, 90].filter(pocket => has_point_at(tab, centers[pocket])) == [20, 90]
}

test "a frame that comes late doesn't turn a touch into a long press" {
  tab = open_sheet(1)
  tab.set_frame_rate(1)
  press(tab, centers[71], 2s)
  expect counts(tab) == [160, 0, 0]
  press(tab, centers[71], 10s)
  expect counts(tab) == [159, 0, 1]
}
