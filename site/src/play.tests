import test_tabs { BrowserTab, becomes_true, wait }
import ./helpers {
  centers, color_at, counts, open_and_flatten, open_sheet, point_at, press, subtitle,
}

with test_tabs

test "a new sheet is whole, keeps the tool, and has an address of its own" {
  tab = open_sheet(1)
  press(tab, centers[71], 500ms)
  tab.click("Wring")
  tab.click("New sheet")
  wait(1s)
  expect counts(tab) == [160, 0, 0] and subtitle(tab) == ["Sheet no. 2", "1 popped in all"]
  expect tab.attribute("Wring", "aria-pressed") == "true"
  expect tab.address() == "/?sheet=2"
}

test "a double click on New sheet brings one sheet" {
  tab = open_sheet(1)
  tab.double_click("New sheet")
  wait(1s)
  expect subtitle(tab) == ["Sheet no. 2"]
}

test "under reduced motion, a double click on New sheet brings one sheet, and so does a double N" {
  tab = open_sheet(1)
  tab.set_reduced_motion(true)
  tab.double_click("New sheet")
  expect subtitle(tab) == ["Sheet no. 2"]
  wait(1s)
  tab.press("n")
  wait(200ms)
  tab.press("n")
  expect subtitle(tab) == ["Sheet no. 3"]
}

// The times are in milliseconds. A request that's ignored mustn't make the pause any longer.
test "a request brings a sheet just when the last came 0.7 seconds ago or more, slide or not" {
  set_time_limit(2m)
  tab = open_sheet(1)
  tab.resize(400, 400)
  tab.set_reduced_motion(each(false, true))
  keys_in_turn = each([true, true], [false, false], [true, false], [false, true])
  var number = 1, age = 700
  for turn, gap in [0, 0, 200, 490, 70, 350, 340, 70, 1500, 10] {
    wait(Duration.from_ms(gap))
    if keys_in_turn[turn % 2] { tab.press("n") } else { tab.click("New sheet") }
    age += gap
    if age >= 700 { (number, age) = (number + 1, 0) }
    expect subtitle(tab) == ["Sheet no. {number}"]
  }
}

test "under reduced motion, a new sheet can be pressed at once" {
  tab = open_sheet(1)
  tab.set_reduced_motion(true)
  tab.press("n")
  press(tab, centers[72], 600ms)
  expect subtitle(tab)[0] == "Sheet no. 2" and counts(tab) == [159, 0, 1]
}

test "a sheet doesn't slide for someone who has asked for less motion" {
  tab = open_sheet(1)
  tab.set_reduced_motion(true)
  tab.click("New sheet")
  wait(350ms)
  expect color_at(tab, Vector {}).a > 0
  wait(400ms)
  tab.set_reduced_motion(false)
  tab.click("New sheet")
  wait(350ms)
  expect color_at(tab, Vector {}).a == 0
}

test "a burst on the last sheet leaves no puff on the next" {
  tab = open_sheet(1)
  tab.set_reduced_motion(true)
  press(tab, centers[71], 350ms)
  expect counts(tab) == [159, 0, 1]
  tab.click("New sheet")
  wait(100ms)
  line = List.filled_by(8, i => centers[71] + Vector { x: 0.15 * F64(i) })
  at_first = line.map(place => color_at(tab, place))
  wait(1s)
  expect line.map(place => color_at(tab, place)) == at_first
}

test "the running total counts each pocket of a joined pair, and outlasts a reload" {
  tab = open_sheet(1)
  tab.store(:local, "popped", "999")
  press(tab, centers[53], 800ms)
  expect subtitle(tab) == ["Sheet no. 1", "1,001 popped in all"]
  tab.reload()
  expect subtitle(tab) == ["Sheet no. 1", "1,001 popped in all"] and counts(tab) == [158, 0, 2]
}

test "a total that can go no higher doesn't start again from nothing" {
  tab = open_sheet(1)
  tab.store(:local, "popped", "4294967294")
  press(tab, centers[53], 800ms)
  expect subtitle(tab) == ["Sheet no. 1", "4,294,967,295 popped in all"]
}

test "popping goes on when the total is damaged, and when it can't be saved" {
  tab = open_sheet(1)
  tab.store(:local, "popped", "-3 bubbles")
  press(tab, centers[71], 500ms)
  expect subtitle(tab) == ["Sheet no. 1", "1 popped in all"]
  tab.set_storage_full(true)
  press(tab, centers[0], 500ms)
  press(tab, centers[3], 500ms)
  expect counts(tab) == [157, 0, 3]
}

test "two tabs that are popping at once add to one total" {
  (first, second) = (open_sheet(1), open_sheet(1))
  point_at(first, centers[71])
  first.pointer_down()
  press(second, centers[53], 800ms)
  first.pointer_up()
  expect (counts(first)[2], counts(second)[2]) == (1, 2)
  expect subtitle(first)[1] == "3 popped in all" and subtitle(second)[1] == "3 popped in all"
}

test "when the last pocket has popped and the hand has lifted, another sheet arrives" {
  set_time_limit(2m)
  tab = open_and_flatten()
  expect counts(tab) == [0, 0, 160] and subtitle(tab) == ["Sheet no. 1", "160 popped in all"]
  tab.pointer_up()
  wait(1500ms)
  expect tab.is_visible("Sheet no. 1 is flat. Here's another.")
  expect counts(tab) == [160, 0, 0] and subtitle(tab) == ["Sheet no. 2", "160 popped in all"]
}

test "a sheet that came by itself isn't lost to a request that was meant for the flat one" {
  set_time_limit(2m)
  tab = open_and_flatten()
  tab.set_reduced_motion(each(false, true))
  tab.pointer_up()
  expect becomes_true(2s, () => subtitle(tab)[0] == "Sheet no. 2")
  wait(500ms)
  tab.press("n")
  expect subtitle(tab)[0] == "Sheet no. 2"
  wait(300ms)
  tab.press("n")
  expect subtitle(tab)[0] == "Sheet no. 3"
}

// Lowers the pin at one place, drives it to another and lifts it.
fn roll_pin(tab: BrowserTab, from: Vector, to: Vector) {
  point_at(tab, from)
  tab.pointer_down()
  for step in 1..=12 {
    point_at(tab, from + (to - from) * (F64(step) / 12.0))
    wait(300ms)
  }

  tab.pointer_up()
}

// On sheet 61, pockets 0 and 1 have a weak seam between them, and sound ones to the rest.
test "a sheet stays while a joined pair holds air, although no pocket is whole" {
  set_time_limit(2m)
  tab = open_sheet(61)
  tab.resize(600, 500)
  press(tab, centers[0], 300ms)
  tab.click("Rolling pin")
  roll_pin(tab, Vector { x: -8.5, y: 2.4 }, Vector { x: 8.5, y: 2.4 })
  roll_pin(tab, Vector { x: 8.5, y: -1.2 }, Vector { x: -8.5, y: -1.2 })
  roll_pin(tab, Vector { x: 8.5, y: -4.0 }, centers[2])
  wait(4s)
  expect counts(tab) == [0, 2, 158] and subtitle(tab)[0] == "Sheet no. 61"

  tab.click("Fingertip")
  press(tab, centers[0], 1s)
  wait(1500ms)
  expect counts(tab) == [160, 0, 0] and subtitle(tab) == ["Sheet no. 62", "160 popped in all"]
}
