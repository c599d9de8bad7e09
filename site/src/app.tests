import test_tabs { BrowserTab, wait }
import ./helpers {
  Way, button_names, centers, color_at, counts, open_sheet, press, return_to_regular, small_window,
  work,
}
import ./vector { Vector }

with test_tabs

test "the page opens on a whole sheet of clear film" {
  tab = open_sheet(1)
  expect tab.is_visible("Sheet no. 1") and counts(tab) == [160, 0, 0]
  expect color_at(tab, Vector { x: 8.6 }).a == 0
  expect 0 < color_at(tab, centers[71]).a < 128
}

test "random clicks and keys break nothing" {
  set_time_limit(2m)
  tab = open_sheet(1)
  tab.resize(700, 500)
  tab.run_random_steps(30)
}

// Opens sheet 1, and pops the eighth pocket of its fifth row.
fn open_and_pop_one() -> BrowserTab {
  tab = open_sheet(1, size: small_window)
  press(tab, centers[71], 500ms)
  tab
}

fn expect_same_sheet(tab: BrowserTab) {
  wait(100ms)
  expect tab.is_visible("Sheet no. 1") and counts(tab) == [159, 0, 1]
}

test "no key but N takes a sheet away" {
  set_time_limit(2m)
  tab = open_and_pop_one()
  listed = keys.commands.map(command => Text(command.keys))
  others = "abcdefghijklmopqrstuvwxyz0123456789".chars.map(char => "{char}")
    + ["enter", "escape", "backspace", "delete", "left", "right", "up", "down", "alt+n"]

  for key in (listed + others).filter(key => key != "n") {
    tab.press(key)
    if tab.is_visible("How it works") { tab.press("escape") }
    if key == "r" { return_to_regular(tab) }
    expect_same_sheet(tab)
  }

  tab.press("n")
  expect tab.is_visible("Sheet no. 2")
}

test "no button but New sheet takes a sheet away" {
  set_time_limit(2m)
  buttons = button_names()
  tab = open_and_pop_one()
  for button in buttons.filter(name => name != "New sheet") {
    for way in [Way.click, Way.enter] {
      work(tab, button, way)
      if tab.is_visible("How it works") { work(tab, "Back to the bubbles", way) }
      if button is "Fine" | "Jumbo" { return_to_regular(tab) }
      expect_same_sheet(tab)
    }
  }

  tab.click("New sheet")
  expect tab.is_visible("Sheet no. 2")
}
