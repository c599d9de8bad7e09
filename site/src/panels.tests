import test_tabs { BrowserTab, css, wait }
import ./grid { centers }
import ./helpers { color_at, is_amber, open_sheet, point_at, press }

with test_tabs

fn gauge(tab: BrowserTab) -> List<Text> { tab.texts(css(".gauge .number, .gauge p")) }

// On sheet 1, the seam between pockets 52 and 53 opens at 74 kilopascals, and their tops burst at
// 181 and 186. The press on 53 puts 7.6 on 52, so the seam opens when 53 holds 82, which is 44%
// of 186.
test "the gauge shows a seam winning the race, and then a top" {
  tab = open_sheet(1)
  expect gauge(tab) == ["0%", "0%", "Whichever fills first gives way."]
  press(tab, centers[53], 300ms)
  expect gauge(tab) == ["44%", "100%", "A seam opened at 75 kPa."]
  expect tab.attribute(css(".seam progress"), "value") == "100"
  wait(1s)
  press(tab, centers[53], 800ms)
  expect gauge(tab)[0] == "100%" and gauge(tab)[2] == "2 joined pockets burst at 181 kPa."
}

// Pocket 71 bursts at 156 kilopascals, and a fingertip adds 52 in each tenth of a second.
test "the gauge climbs during a press" {
  tab = open_sheet(1)
  point_at(tab, centers[71])
  tab.pointer_down()
  wait(200ms)
  expect gauge(tab)[0] == "66%"
  wait(200ms)
  expect gauge(tab)[2] == "A top burst at 158 kPa."
}

// On sheet 1, the top of pocket 18 bursts at 104 kilopascals, and that of pocket 10 at 184.
test "the lamp shows thin films, thick films and weak seams, until it's turned off" {
  tab = open_sheet(1)
  (weak_seam, sound_seam) = ((centers[52] + centers[53]) / 2.0, (centers[53] + centers[54]) / 2.0)
  tab.click("Lamp")
  wait(100ms)
  (thin, thick) = (color_at(tab, centers[18]), color_at(tab, centers[10]))
  expect thin.r > thin.g + 40 and thick.b > thick.r + 100
  expect is_amber(color_at(tab, weak_seam)) and not is_amber(color_at(tab, sound_seam))
  expect tab.has_text(css(".advice"), "Weak seam")

  tab.click("Lamp")
  wait(100ms)
  expect color_at(tab, centers[18]).r < 200 and not is_amber(color_at(tab, weak_seam))
  expect tab.is_visible("Press a pocket, and hold it until it gives.")
}
