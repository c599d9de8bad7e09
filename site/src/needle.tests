// The needle on the page.
import test_tabs { BrowserTab, TestColor, css, wait }
import ./helpers { centers, color_at, open_sheet, point_at, touch }
import ./vector { Vector }

with test_tabs

fn chosen(tab: BrowserTab) -> List<Text> { tab.texts(css(".tools [aria-pressed=true], .advice")) }

test "the needle is the fourth tool, and is chosen by its button or by 4" {
  tab = open_sheet(1)
  expect tab.texts(css(".tools button")) == ["Fingertip", "Rolling pin", "Wring", "Needle"]
  if each(true, false) { tab.click("Needle") } else { tab.press("4") }
  expect chosen(tab) == ["Tap a pocket to prick it.", "Needle"]
}

fn is_steel(color: TestColor) -> Bool {
  color.a == 255 and color.r > 180 and (color.b - color.r).abs() < 30
}

// The needle runs down and to the right from its point.
fn has_point_at(tab: BrowserTab, place: Vector) -> Bool {
  along = Vector { x: 0.523, y: 0.853 }
  [0.25, 1.0, 2.0].all(distance => is_steel(color_at(tab, place + along * distance)))
    and color_at(tab, place - along * 0.12).a < 255
}

test "the needle is drawn with its point at the aim, and under each finger" {
  tab = open_sheet(1)
  tab.press("4")
  expect not has_point_at(tab, centers[71])
  point_at(tab, centers[71])
  wait(100ms)
  expect has_point_at(tab, centers[71])

  touch(tab, centers[20], finger: 1)
  touch(tab, centers[90], finger: 2)
  wait(1s)
  expect [20, 71, 90].filter(pocket => has_point_at(tab, centers[pocket])) == [20, 90]
}

test "all four tools show their whole names on a phone, upright or on its side" {
  tab = open_sheet(1)
  tab.press("4")
  for (width, height) in [(375, 667), (667, 375), (320, 568), (568, 320)] {
    tab.resize(width, height)
    expect tab.texts(css(".tools button")) == ["Fingertip", "Rolling pin", "Wring", "Needle"]
    expect not tab.overflows_horizontally(css("html, footer, .tools, .tools button"))
    boxes = tab.bounding_boxes(css("button, .advice, .gauge, .tally, hgroup, #sheet"))
    for box in boxes {
      expect boxes.count(other => other.overlaps(box)) == 1
      expect box.x >= 0.0 and box.x + box.width <= F64(width) and box.y + box.height <= F64(height)
    }
  }
}
