import test_tabs { BrowserTab, css, wait }
import ./helpers {
  advice, centers, click, color_at, counts, drag_and_hold, gauge, is_amber, open_roll, open_sheet,
  point_at, press, subtitle,
}
import ./roll { Roll }
import ./vector { Vector }

with test_tabs

// On sheet 1, the seam between pockets 52 and 53 opens at 74 kilopascals, and their tops burst at
// 181 and 186. The press on 53 puts 7.6 on 52, so the seam opens when 53 holds 82, which is 44%
// of 186.
test "the gauge shows a seam winning the race, and then a top" {
  tab = open_sheet(1)
  expect gauge(tab) == ["0%", "0%", "Whichever fills first gives way."]
  press(tab, centers[53], 300ms)
  expect gauge(tab) == ["44%", "100%", "A seam opened at 75 kPa."]
  expect tab.attribute(css(".seam progress"), "value") == "100"
  wait(1s)
  press(tab, centers[53], 800ms)
  expect gauge(tab)[0] == "100%" and gauge(tab)[2] == "2 joined pockets burst at 181 kPa."
}

// Pocket 71 bursts at 156 kilopascals, and a fingertip adds 52 in each tenth of a second.
test "the gauge climbs during a press" {
  tab = open_sheet(1)
  point_at(tab, centers[71])
  tab.pointer_down()
  wait(200ms)
  expect gauge(tab)[0] == "66%"
  wait(200ms)
  expect gauge(tab)[2] == "A top burst at 158 kPa."
}

// On sheet 1, the seam between pockets 52 and 53 is weak. This begins as README.md's example does.
test "the gauge tells of a leak into a pricked pocket, until the sheet is put aside" {
  tab = open_sheet(1)
  tab.press("4")
  click(tab, centers[53])
  expect counts(tab) == [159, 0, 1]
  tab.press("1")
  press(tab, centers[52], 400ms)
  expect counts(tab) == [158, 0, 2] and gauge(tab)[2] == "A seam leaked at 75 kPa."
  for _ in 0..3 { tab.press("r") }
  expect counts(tab) == [158, 0, 2] and subtitle(tab)[1] == "2 popped in all"
  expect gauge(tab)[2] == "Whichever fills first gives way."
}

// On sheet 1, the top of pocket 18 bursts at 104 kilopascals, and that of pocket 10 at 184.
test "the lamp shows thin films, thick films and weak seams, until it's turned off" {
  tab = open_sheet(1)
  (weak_seam, sound_seam) = ((centers[52] + centers[53]) / 2.0, (centers[53] + centers[54]) / 2.0)
  tab.click("Lamp")
  wait(100ms)
  (thin, thick) = (color_at(tab, centers[18]), color_at(tab, centers[10]))
  expect thin.r > thin.g + 40 and thick.b > thick.r + 100
  expect is_amber(color_at(tab, weak_seam)) and not is_amber(color_at(tab, sound_seam))
  expect tab.has_text(css(".advice"), "Weak seam")

  tab.click("Lamp")
  wait(100ms)
  expect color_at(tab, centers[18]).r < 200 and not is_amber(color_at(tab, weak_seam))
  expect tab.is_visible("Press a pocket, and hold it until it gives.")
}

test "the lamp's thin and thick are those of the roll in play" {
  roll = each(Roll.fine, Roll.jumbo)
  sheet = roll.tear_off(1)
  tab = open_roll(roll, 1)
  tab.press("l")
  wait(100ms)
  pockets = List.filled_by(sheet.size(), pocket => pocket).sorted_by(pocket => sheet.films[pocket])
  out_of_the_gleam = Vector { y: roll.grid.pocket_radius() / 2.0 }
  thin = color_at(tab, roll.grid.centers[pockets[0]] + out_of_the_gleam)
  thick = color_at(tab, roll.grid.centers[pockets[pockets.size - 1]] + out_of_the_gleam)
  expect thin.r > thin.g + 40 and thick.b > thick.r + 100

  seams = sheet.seams.sorted_by(seam => seam.strength)
  (weak, sound) = (seams[0], seams[sheet.seams.count(seam => roll.is_weak(seam))])
  expect is_amber(color_at(tab, (roll.grid.centers[weak.a] + roll.grid.centers[weak.b]) / 2.0))
  expect not is_amber(
    color_at(tab, (roll.grid.centers[sound.a] + roll.grid.centers[sound.b]) / 2.0)
  )
}

const twist_tighter = "Take hold anywhere, and drag to twist it tighter."
const try_a_fingertip = "That's as tight as it goes. Try a fingertip on the rest."

// Opens sheet 42 on a small phone, and leaves the rope held after a drag of this many pitches.
fn open_and_wring(drag: F64) -> BrowserTab {
  tab = open_sheet(42, size: (320, 568))
  tab.click("Wring")
  drag_and_hold(tab, -4.0, drag - 4.0)
  tab
}

test "a rope that can pop no more says so, until another tool is chosen" {
  set_time_limit(2m)
  tab = open_and_wring(8.0)
  stage = tab.bounding_box(css("#sheet"))
  wait(2s)
  expect advice(tab) == twist_tighter
  wait(6s)
  expect counts(tab) == [5, 0, 155] and advice(tab) == try_a_fingertip

  // If the longer advice took a second line, the sheet would shift under the player's hand.
  expect tab.bounding_box(css("#sheet")) == stage
  tab.pointer_up()
  wait(2s)
  expect advice(tab) == try_a_fingertip

  tab.press("l")
  expect tab.has_text(css(".advice"), "Weak seam") and not tab.has_text(css(".advice"), "tight")
  tab.press("l")
  expect advice(tab) == try_a_fingertip

  tab.click("Fingertip")
  tab.click("Wring")
  expect advice(tab) == twist_tighter
}

test "a rope that could be tighter keeps its advice, however long it's held" {
  set_time_limit(2m)
  tab = open_and_wring(3.5)
  for _ in 0..32 {
    wait(250ms)
    expect advice(tab) == twist_tighter
  }

  expect counts(tab)[2] > 10
}
