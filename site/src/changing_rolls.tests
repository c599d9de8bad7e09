// Changing rolls on the page.
import test_tabs { BrowserTab, becomes_true, css, wait }
import ./helpers {
  centers, chosen_roll, color_at, counts, expect_at_rest, open_begun_sheet, open_in_cascade,
  open_roll, open_sheet, point_at, press, small_window, subtitle, touch,
}
import ./roll { Roll }
import ./vector { Vector }

with test_tabs

test "R goes round the rolls, and each starts at the number in play" {
  tab = open_sheet(42)
  expect tab.texts(css(".rolls button")) == ["Fine", "Regular", "Jumbo"]
  for (label, pockets, address) in [
    ("Jumbo", 40, "/?sheet=42&roll=jumbo"),
    ("Fine", 360, "/?sheet=42&roll=fine"),
    ("Regular", 160, "/?sheet=42"),
  ] {
    tab.press("r")
    expect chosen_roll(tab) == label and subtitle(tab) == ["Sheet no. 42"]
    expect counts(tab) == [pockets, 0, 0] and tab.address() == address
  }
}

test "a roll can be left while its new sheet slides in, and the other comes back as it was" {
  tab = open_begun_sheet()
  tab.click("Jumbo")
  tab.press("n")
  expect chosen_roll(tab) == "Jumbo" and subtitle(tab)[0] == "Sheet no. 2"
  wait(350ms)
  tab.click("Regular")
  expect counts(tab) == [157, 2, 1] and subtitle(tab) == ["Sheet no. 1", "1 popped in all"]
  wait(50ms)
  expect color_at(tab, Vector {}).a > 0

  press(tab, centers[52], 1s)
  expect counts(tab) == [157, 0, 3] and subtitle(tab) == ["Sheet no. 1", "3 popped in all"]
  tab.click("Jumbo")
  expect counts(tab) == [40, 0, 0] and subtitle(tab)[0] == "Sheet no. 2"
}

test "R lets go of a crackling rope, which presses nothing on the next roll and comes back at rest" {
  tab = open_in_cascade()
  total = counts(tab)[2]
  tab.press("r")

  // The hand that held the rope has no hold on the next sheet, even before it lifts.
  if each(false, true) {
    point_at(tab, Vector { x: -8.0 })
    wait(2s)
  }

  tab.pointer_up()
  wait(3s)
  expect counts(tab) == [40, 0, 0] and subtitle(tab)[1] == "{total} popped in all"
  tab.click("Regular")
  expect_at_rest(tab, total)
}

test "changing rolls leaves the tool, the lamp and the sound as they were" {
  tab = open_sheet(1)
  tab.press("r")
  for key in ["2", "l", "s"] { tab.press(key) }
  for _ in 0..3 {
    tab.press("r")
    for (label, is_on) in [("Rolling pin", true), ("Lamp", true), ("Sound", false)] {
      expect tab.attribute(label, "aria-pressed") == "{is_on}"
    }
  }
}

test "choosing the roll in play doesn't let go of the sheet" {
  tab = open_sheet(1)
  tab.focus("Regular")
  point_at(tab, centers[71])
  tab.pointer_down()
  wait(200ms)
  tab.press_in("Regular", "enter")
  wait(300ms)
  expect counts(tab) == [159, 0, 1]
}

// Pops the Jumbo sheet in play a row at a time, and lets go as soon as it's flat.
fn flatten_jumbo(tab: BrowserTab) {
  for row in 0..5 {
    for column in 0..8 {
      touch(tab, Roll.jumbo.grid.centers[8 * row + column], finger: column + 1)
    }

    wait(1s)
    expect counts(tab)[2] >= 8 * (row + 1)
    for column in 0..8 { tab.finger_up(finger: column + 1) }
  }
}

test "a flat Jumbo sheet is replaced by itself, and the Regular one isn't" {
  set_time_limit(2m)
  tab = open_begun_sheet()
  tab.click("Jumbo")
  flatten_jumbo(tab)
  expect becomes_true(2s, () => subtitle(tab) == ["Sheet no. 2", "41 popped in all"])
  expect counts(tab) == [40, 0, 0]
  tab.click("Regular")
  expect counts(tab) == [157, 2, 1] and subtitle(tab) == ["Sheet no. 1", "41 popped in all"]
}

test "a sheet that was put aside flat is replaced once, even if it comes back during a pause" {
  set_time_limit(2m)
  tab = open_roll(:jumbo, 1, size: small_window)

  // This hand keeps the flat sheet from being replaced before it's put aside.
  touch(tab, Vector { x: 8.5, y: -4.5 }, finger: 9)
  flatten_jumbo(tab)
  tab.press("r")
  tab.finger_up(finger: 9)
  tab.press("n")
  tab.click("Jumbo")
  expect counts(tab) == [0, 0, 40]
  wait(2s)
  expect counts(tab) == [40, 0, 0] and subtitle(tab) == ["Sheet no. 2", "40 popped in all"]
  expect tab.count(css(".toast")) == 1
}
