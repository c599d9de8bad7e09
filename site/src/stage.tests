// How the other rolls look, and how they take a pointer and the arrows.
import test_tabs { wait }
import ./helpers {
  color_at, color_at_pixel, counts, flat_among, is_amber, open_roll, pixel_of, point_at, press,
  small_window,
}
import ./roll { Roll }

with test_tabs

test "a fingertip pops a Jumbo from just inside its rim" {
  set_time_limit(2m)
  tab = open_roll(:jumbo, 1, size: small_window)
  press(tab, Roll.jumbo.grid.centers[0] - Vector { x: 0.63, y: 0.63 }, 10s)
  expect counts(tab) == [39, 0, 1] and flat_among(tab, :jumbo, [0, 1, 8]) == [0]
}

test "a fingertip covers several Fine pockets" {
  tab = open_roll(:fine, 1)
  grid = Roll.fine.grid
  press(tab, grid.centers[grid.pocket_at(11, 7)], 1s)
  expect counts(tab)[2] >= 3 and counts(tab).sum() == 360
  row = List.filled_by(7, i => grid.pocket_at(8 + i, 7))
  expect flat_among(tab, :fine, row) == row[2..5]
}

test "an arrow moves the aim by one pocket of the roll in play" {
  (roll, column, row) = each((Roll.fine, 9, 6), (Roll.jumbo, 1, 1))
  tab = open_roll(roll, 1)
  for key in ["up", "left", "left", "left"] { tab.press(key) }
  tab.key_down("space")
  while counts(tab)[2] == 0 { wait(50ms) }
  tab.key_up("space")
  aimed = roll.grid.pocket_at(column, row)
  expect flat_among(tab, roll, [aimed - 1, aimed, aimed + 1]) == [aimed]
}

test "the lamp's thin and thick are those of the roll in play" {
  roll = each(Roll.fine, Roll.jumbo)
  sheet = roll.tear_off(1)
  tab = open_roll(roll, 1)
  tab.press("l")
  wait(100ms)
  pockets = List.filled_by(sheet.size(), pocket => pocket).sorted_by(pocket => sheet.films[pocket])
  out_of_the_gleam = Vector { y: roll.grid.pocket_radius() / 2.0 }
  thin = color_at(tab, roll.grid.centers[pockets[0]] + out_of_the_gleam)
  thick = color_at(tab, roll.grid.centers[pockets[pockets.size - 1]] + out_of_the_gleam)
  expect thin.r > thin.g + 40 and thick.b > thick.r + 100

  seams = sheet.seams.sorted_by(seam => seam.strength)
  (weak, sound) = (seams[0], seams[sheet.seams.count(seam => roll.is_weak(seam))])
  expect is_amber(color_at(tab, (roll.grid.centers[weak.a] + roll.grid.centers[weak.b]) / 2.0))
  expect not is_amber(
    color_at(tab, (roll.grid.centers[sound.a] + roll.grid.centers[sound.b]) / 2.0)
  )
}

// The picture jumps from bare film to a bright wall at a pocket's rim. A blurred one climbs slowly.
fn sharpest_step(roll: Roll) -> Int {
  tab = open_roll(roll, 1, size: (2400, 1400))
  rim = pixel_of(tab, roll.grid.centers[0] - Vector { y: roll.grid.pocket_radius() })
  line = List.filled_by(16, i => color_at_pixel(tab, rim + Vector { y: F64(i - 8) }).a)
  tab.close()
  List.filled_by(15, i => line[i + 1] - line[i]).max() else 0
}

test "a pocket's rim is where it should be, and as crisp on every roll, on a large screen" {
  set_time_limit(2m)
  regular = sharpest_step(:regular)
  expect regular > 30
  for roll in [Roll.fine, Roll.jumbo] { expect sharpest_step(roll) >= regular * 4 / 5 }
}

test "the pin is the same size on every roll" {
  tab = open_roll(each(Roll.fine, Roll.regular, Roll.jumbo), 1)
  tab.press("2")
  point_at(tab, Vector {})
  wait(100ms)
  expect color_at(tab, Vector { x: 0.45, y: 2.0 }).a == 255
  expect color_at(tab, Vector { x: -0.6, y: 2.0 }).a < 255
}
