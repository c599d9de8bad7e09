// What fits in each size of window.
import random
import test_tabs { BoundingBox, BrowserTab, becomes_true, css, open_blank_tab, wait }
import ./helpers { centers, drag_and_hold, open_and_flatten, open_sheet, pixel_of, press }
import ./vector { Vector }

with test_tabs

// Resizes the window, and expects everything to be whole, inside it and clear of all the rest.
fn expect_all_to_fit(tab: BrowserTab, width: Int, height: Int) {
  tab.resize(width, height)
  staying = "button, .tally, .gauge, #sheet"
  expect tab.bounding_boxes(css("{staying}, hgroup p")).size == 11 + 4
  expect not tab.overflows_horizontally(css("html, footer, .segmented, button"))

  // The title and the advice may give way, but mustn't be in the way.
  for heading in ["hgroup", "h1, hgroup p"] {
    boxes = tab.bounding_boxes(css("{staying}, {heading}, .advice"))
    for box in boxes {
      expect boxes.count(other => other.overlaps(box)) == 1
      expect box.x >= 0.0 and box.x + box.width <= F64(width)
      expect box.y >= 0.0 and box.y + box.height <= F64(height)
    }
  }
}

test "everything fits, and the sheet gets at least half of the window" {
  tab = open_sheet(1)
  press(tab, centers[53], 800ms)
  for (width, height) in [
    (1280, 800), (1120, 700), (960, 600), (800, 1100), (640, 700), (560, 700), (390, 750),
    (375, 667), (320, 568), (800, 360), (568, 320),
  ] {
    expect_all_to_fit(tab, width, height)
    sheet = tab.bounding_box(css("#sheet"))
    expect sheet.width * sheet.height > F64(width * height) / 2.0
  }
}

test "all four tools show their whole names on a phone, upright or on its side" {
  tab = open_sheet(1)
  tab.press("4")
  for (width, height) in [(375, 667), (667, 375), (320, 568), (568, 320)] {
    expect_all_to_fit(tab, width, height)
    expect tab.texts(css(".tools button")) == ["Fingertip", "Rolling pin", "Wring", "Needle"]
  }
}

// The look makes buttons taller on a touch screen.
fn open_on(has_touch_screen: Bool) -> BrowserTab {
  tab = open_blank_tab()
  if has_touch_screen { tab.add_touch_screen() }
  tab.resize(667, 375)
  tab.visit("/?sheet=1")
  tab.set_frame_rate(20)
  wait(200ms)
  tab
}

// Calls `check` under each advice there is, with the lamp off and on.
fn under_each_advice(tab: BrowserTab, check: fn()) {
  tab.press("3")
  drag_and_hold(tab, -4.0, 4.0)
  expect becomes_true(20s, () => tab.has_text(css(".advice"), "Try a fingertip"))
  tab.pointer_up()
  for key in ["3", "1", "2", "3", "4"] {
    tab.press(key)
    for _ in 0..2 {
      check()
      tab.press("l")
    }
  }
}

test "a phone on its side shows every button, and a tap turns the sound off" {
  set_time_limit(3m)
  tab = open_on(true)
  under_each_advice(tab, () => {
    for (width, height) in [(568, 260), (844, 290), (667, 331), (800, 280)] {
      expect_all_to_fit(tab, width, height)
    }
  })

  tab.tap("Sound")
  expect tab.attribute("Sound", "aria-pressed") == "false"
}

test "a phone that has room shows the title and the advice" {
  tab = open_on(true)
  for (width, height) in [(375, 667), (667, 375)] {
    expect_all_to_fit(tab, width, height)
    expect tab.bounding_boxes(css("h1, .advice")).count(box => box.height > 15.0) == 2
  }
}

test "the title gives way below a height of 312, and the advice below 288" {
  tab = open_on(true)
  for height in [312, 311, 288, 287] {
    expect_all_to_fit(tab, 667, height)
    expect tab.is_visible(css("h1")) == (height >= 312)
    expect tab.is_visible(css(".advice")) == (height >= 288)
  }
}

test "everything fits in any window that's wider than it's tall, from 568 by 260 up" {
  set_time_limit(5m)
  tab = open_on(each(true, false))
  var rng = random.new(1)
  under_each_advice(tab, () => {
    // Most of these are short, since that's where room runs out.
    for tallest in [280, 300, 320, 340, 360, 400, 560, 900] {
      for widest in [700, 1400] {
        height = rng.between(max(260, tallest * 4 / 5), tallest)
        narrowest = max(568, height + 1)
        expect_all_to_fit(tab, rng.between(narrowest, max(narrowest, widest)), height)
      }
    }
  })
}

// The part of the window that the pockets take up.
fn pockets_box(tab: BrowserTab) -> BoundingBox {
  stage = tab.bounding_box(css("#sheet"))
  corner = centers[159] + Vector { x: 0.45, y: 0.45 }
  (from, to) = (pixel_of(tab, corner * -1.0), pixel_of(tab, corner))
  size = to - from
  BoundingBox { x: stage.x + from.x, y: stage.y + from.y, width: size.x, height: size.y }
}

test "the news of a flat sheet covers no pocket of the next, in a window of any shape" {
  set_time_limit(2m)
  tab = open_and_flatten()
  tab.pointer_up()
  wait(1500ms)
  for width in [320, 390, 540, 568, 800, 1280] {
    for height in [320, 360, 500, 568, 800] {
      tab.resize(width, height)
      expect not tab.bounding_box(css(".toast")).overlaps(pockets_box(tab))
    }
  }
}
