// What fits in a window that's wider than it's tall.
import random
import test_tabs { BrowserTab, becomes_true, css, open_blank_tab, wait }
import ./helpers { drag_and_hold }
import ./vector { Vector }

with test_tabs

// The look makes buttons taller on a touch screen.
fn open_on(has_touch_screen: Bool) -> BrowserTab {
  tab = open_blank_tab()
  if has_touch_screen { tab.add_touch_screen() }
  tab.resize(667, 375)
  tab.visit("/?sheet=1")
  tab.set_frame_rate(20)
  wait(200ms)
  tab
}

// Calls `check` under each advice there is, with the lamp off and on.
fn under_each_advice(tab: BrowserTab, check: fn()) {
  tab.press("3")
  drag_and_hold(tab, -4.0, 4.0)
  expect becomes_true(20s, () => tab.has_text(css(".advice"), "Try a fingertip"))
  tab.pointer_up()
  for key in ["3", "1", "2", "3", "4"] {
    tab.press(key)
    for _ in 0..2 {
      check()
      tab.press("l")
    }
  }
}

fn expect_all_to_fit(tab: BrowserTab, width: Int, height: Int) {
  tab.resize(width, height)
  staying = "button, .tally, .gauge, hgroup p, #sheet"
  expect tab.bounding_boxes(css(staying)).size == 11 + 4
  expect not tab.overflows_horizontally(css("html, footer, .segmented, button"))

  // The title and the advice may give way, but mustn't be in the way.
  boxes = tab.bounding_boxes(css("{staying}, h1, .advice"))
  for box in boxes {
    expect boxes.count(other => other.overlaps(box)) == 1
    expect box.x >= 0.0 and box.x + box.width <= F64(width)
    expect box.y >= 0.0 and box.y + box.height <= F64(height)
  }
}

test "a phone on its side shows every button, and a tap turns the sound off" {
  set_time_limit(3m)
  tab = open_on(true)
  under_each_advice(tab, () => {
    for (width, height) in [(568, 260), (844, 290), (667, 331), (800, 280)] {
      expect_all_to_fit(tab, width, height)
    }
  })

  tab.tap("Sound")
  expect tab.attribute("Sound", "aria-pressed") == "false"
}

test "a phone that has room shows the title and the advice" {
  tab = open_on(true)
  for (width, height) in [(375, 667), (667, 375)] {
    expect_all_to_fit(tab, width, height)
    expect tab.bounding_boxes(css("h1, .advice")).count(box => box.height > 15.0) == 2
  }
}

test "everything fits in any window that's wider than it's tall, from 568 by 260 up" {
  set_time_limit(5m)
  tab = open_on(each(true, false))
  var rng = random.new(1)
  under_each_advice(tab, () => {
    // Most of these are short, since that's where room runs out.
    for tallest in [280, 300, 320, 340, 360, 400, 560, 900] {
      for widest in [700, 1400] {
        height = rng.between(max(260, tallest * 4 / 5), tallest)
        narrowest = max(568, height + 1)
        expect_all_to_fit(tab, rng.between(narrowest, max(narrowest, widest)), height)
      }
    }
  })
}
