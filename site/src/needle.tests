// The needle on the page.
import test_tabs { BrowserTab, becomes_true, css, wait }
import ./helpers {
  Listener, advice, centers, chosen_tool, click, color_at, counts, drag_and_hold, flat_among, gauge,
  open_begun_sheet, open_roll, open_sheet, point_at, small_window, subtitle, touch,
}
import ./roll { Roll }
import ./speaker { Speaker }
import ./vector { Vector }

with test_tabs

test "the needle is the fourth tool, and is chosen by its button or by 4" {
  tab = open_sheet(1)
  expect tab.texts(css(".tools button")) == ["Fingertip", "Rolling pin", "Wring", "Needle"]
  if each(true, false) { tab.click("Needle") } else { tab.press("4") }
  expect chosen_tool(tab) == "Needle" and advice(tab) == "Tap a pocket to prick it."
}

const jumbo = Roll.jumbo.grid.centers

fn open_with_needle(roll: Roll) -> BrowserTab {
  tab = open_roll(roll, 1, size: small_window)
  tab.press("4")
  tab
}

test "a click pricks a pocket at once, with one pop, and a second does nothing"
    with Speaker = Listener {} {
  tab = open_with_needle(:regular)
  for _ in 0..2 {
    click(tab, centers[71])
    for _ in 0..2 {
      expect counts(tab) == [159, 0, 1] and subtitle(tab)[1] == "1 popped in all"
      expect gauge(tab) == ["0%", "0%", "Pricked by the needle."]
      expect Speaker.play.calls.map(call => (call.args.note.speed, call.args.note.volume))
        == [(1.0, 0.6)]
      wait(3s)
    }
  }
}

// While the needle is down, the gauge shows the most strained film of the whole sheet.
test "a prick dents no neighbor, however long it's held" {
  tab = open_with_needle(:regular)
  shoulder = Vector { x: -0.28, y: -0.28 }
  neighbors = [54, 55, 70, 72, 86].map(pocket => centers[pocket] + shoulder)
  before = neighbors.map(place => color_at(tab, place))
  point_at(tab, centers[71])
  tab.pointer_down()
  for _ in 0..20 {
    wait(50ms)
    expect gauge(tab) == ["0%", "0%", "Pricked by the needle."]
  }

  expect neighbors.map(place => color_at(tab, place)) == before
}

// On sheet 1, the seam between pockets 52 and 53 is weak.
test "a prick leaves a weak seam shut, and is saved at once" {
  tab = open_with_needle(:regular)
  click(tab, centers[53])
  wait(3s)
  expect counts(tab) == [159, 0, 1]
  click(tab, centers[52])
  tab.reload()
  expect counts(tab) == [158, 0, 2] and subtitle(tab)[1] == "2 popped in all"
}

test "a prick lets out both of a joined pair, with one pop" with Speaker = Listener {} {
  tab = open_begun_sheet()
  tab.press("4")
  wait(1s)
  heard = Speaker.play.calls.size
  click(tab, centers[52])
  expect counts(tab) == [157, 0, 3] and subtitle(tab)[1] == "3 popped in all"
  expect gauge(tab)[2] == "Pricked by the needle." and Speaker.play.calls.size == heard + 1
}

test "a drag pricks only where it began, and each finger pricks for itself" {
  set_time_limit(2m)
  tab = open_with_needle(:jumbo)
  point_at(tab, jumbo[0])
  tab.pointer_down()
  expect counts(tab) == [39, 0, 1]
  for step in 1..=20 {
    point_at(tab, jumbo[0] + (jumbo[7] - jumbo[0]) * (F64(step) / 20.0))
    wait(100ms)
  }

  tab.pointer_up()
  expect counts(tab) == [39, 0, 1]
  touch(tab, jumbo[32], finger: 1)
  touch(tab, jumbo[39], finger: 2)
  expect counts(tab) == [37, 0, 3]
  for finger in [1, 2] { tab.finger_up(finger: finger) }
  expect flat_among(tab, :jumbo, List.filled_by(40, pocket => pocket)) == [0, 32, 39]
}

test "several taps between two frames each prick" {
  tab = open_with_needle(:fine)
  for at in Roll.fine.grid.centers[..5] {
    touch(tab, at)
    tab.finger_up()
  }

  expect counts(tab) == [355, 0, 5] and subtitle(tab)[1] == "5 popped in all"
}

test "a click in a gap pricks the nearer pocket, and one on the table pricks none" {
  tab = open_with_needle(:jumbo)
  in_gap = jumbo[18] * 0.52 + jumbo[19] * 0.48
  for place in [in_gap, in_gap, Vector { x: -8.68, y: jumbo[0].y }] {
    click(tab, place)
    expect counts(tab) == [39, 0, 1]
  }

  expect flat_among(tab, :jumbo, [0, 18, 19]) == [18]
}

test "Space pricks as it goes down, and not as it repeats or as the arrows move it" {
  tab = open_with_needle(:fine)
  for key in ["space", "right", "space"] { tab.press(key) }
  expect counts(tab) == [358, 0, 2]
  tab.press("right")
  tab.key_down("space")
  for _ in 0..3 {
    tab.key_repeat("space")
    tab.press("right")
    wait(200ms)
    tab.key_repeat("space")
  }

  tab.key_up("space")
  expect counts(tab) == [357, 0, 3]
  for _ in 0..3 { tab.press("r") }
  expect counts(tab) == [357, 0, 3] and chosen_tool(tab) == "Needle"
  row = List.filled_by(8, i => Roll.fine.grid.pocket_at(11 + i, 7))
  expect flat_among(tab, :fine, row) == row[1..4]
}

test "taking up the needle in the middle of a press pricks nothing" {
  tab = open_sheet(1)
  point_at(tab, centers[71])
  tab.pointer_down()
  tab.press("4")
  wait(1s)
  tab.pointer_up()
  expect counts(tab) == [160, 0, 0]
}

test "the next sheet waits for the last prick to be let go, and can't be pricked as it slides in" {
  set_time_limit(2m)
  tab = open_with_needle(:jumbo)
  for at in jumbo[..39] { click(tab, at) }
  point_at(tab, jumbo[39])
  tab.pointer_down()
  wait(2s)
  expect counts(tab) == [0, 0, 40] and subtitle(tab)[0] == "Sheet no. 1"
  tab.pointer_up()
  expect becomes_true(200ms, () => subtitle(tab)[0] == "Sheet no. 2")
  wait(200ms)
  click(tab, Vector {})
  wait(2s)
  expect counts(tab) == [40, 0, 0] and subtitle(tab) == ["Sheet no. 2", "40 popped in all"]
}

test "a press that outlasts a slide pricks nothing, and the next one does" {
  tab = open_with_needle(:regular)
  tab.press("n")
  tab.key_down("space")
  wait(2s)
  tab.key_up("space")
  expect counts(tab) == [160, 0, 0]
  tab.press("space")
  expect counts(tab) == [159, 0, 1]
}

fn open_with_rope_held() -> BrowserTab {
  tab = open_sheet(1)
  tab.press("3")
  drag_and_hold(tab, -3.0, 1.0)
  wait(3s)
  expect counts(tab) == [93, 2, 65]
  tab
}

test "a press while the rope unwinds pricks nothing, then or later, and the next one does"
    with Speaker = Listener {} {
  set_time_limit(2m)
  tab = open_with_rope_held()
  heard = Speaker.play.calls.size

  tab.pointer_up()
  tab.press("4")
  point_at(tab, centers[1])
  tab.pointer_down()
  wait(2s)
  tab.pointer_up()
  expect counts(tab) == [93, 2, 65] and Speaker.play.calls.size == heard
  click(tab, centers[1])
  expect counts(tab) == [92, 2, 66]
}

test "neither another roll's sheet nor one that was put aside has a rope to wait for" {
  set_time_limit(2m)
  tab = open_with_rope_held()
  tab.pointer_up()
  for key in ["r", "4"] { tab.press(key) }
  click(tab, jumbo[0])
  expect counts(tab) == [39, 0, 1]
  for _ in 0..2 { tab.press("r") }
  click(tab, centers[1])
  expect counts(tab) == [92, 2, 66] and subtitle(tab)[1] == "67 popped in all"
}

test "under reduced motion, a new sheet doesn't wait for the last one's rope" {
  set_time_limit(2m)
  tab = open_with_rope_held()
  tab.set_reduced_motion(true)
  tab.pointer_up()
  for key in ["n", "4"] { tab.press(key) }
  click(tab, centers[1])
  expect counts(tab) == [159, 0, 1] and subtitle(tab) == ["Sheet no. 2", "66 popped in all"]
}

test "under reduced motion, a new sheet can be pricked at once" {
  tab = open_with_needle(:regular)
  tab.set_reduced_motion(true)
  tab.press("n")
  click(tab, centers[71])
  expect subtitle(tab)[0] == "Sheet no. 2" and counts(tab) == [159, 0, 1]
}
