// Which sounds the page asks for.
import test_tabs
import ./helpers { Listener, centers, counts, open_roll, open_sheet, pixel_of, press, small_window }
import ./roll { Roll }

with test_tabs

test "each break is heard once, unless the sound is off" with Speaker = Listener {} {
  tab = open_sheet(1)
  press(tab, centers[53], 800ms)
  expect Speaker.play.calls.map(call => call.args.note.outcome) == [:passed, :burst]

  tab.click("Sound")
  tab.reload()
  expect tab.attribute("Sound", "aria-pressed") == "false"
  press(tab, centers[71], 500ms)
  expect counts(tab)[2] == 3 and Speaker.play.calls.size == 2
}

test "each roll's pop is heard at its own pitch" with Speaker = Listener {} {
  var speeds = List<F64>()
  for roll in Roll.all {
    tab = open_roll(roll, 1)
    press(tab, roll.grid.centers[0], 500ms)
    speeds.push(Speaker.play.calls.last()?.args.note.speed else panic("nothing was heard"))
    tab.close()
  }

  expect speeds[0] > 1.5 and 0.75 < speeds[1] < 1.25 and speeds[2] < 0.6
}

test "a pop on the right of an upright sheet is heard on the right" with Speaker = Listener {} {
  tab = open_sheet(1, size: (390, 800))
  press(tab, centers[144], 500ms)
  expect Speaker.play.calls[0].args.note.pan > 0.0
}

test "the further right a pop is seen, the further right it's heard" with Speaker = Listener {} {
  tab = open_sheet(1, size: each(small_window, (390, 800)))
  var pans = List<F64>()
  for pocket in [0, 31, 71, 130, 157].sorted_by(it => pixel_of(tab, centers[it]).x) {
    press(tab, centers[pocket], 500ms)
    pans.push(Speaker.play.calls.last()?.args.note.pan else panic("nothing was heard"))
  }

  expect pans[0] < 0.0 < pans[4] and every i in 1..5 { pans[i - 1] < pans[i] }
}

test "the sound is woken as the needle is taken up, in time for its first pop"
    with Speaker = Listener {} {
  tab = open_sheet(1)
  expect Speaker.wake.calls.is_empty()
  if each(true, false) { tab.tap("Needle") } else { tab.press("4") }
  expect Speaker.wake.calls.size == 1
}
