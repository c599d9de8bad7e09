// Who has the focus, and so gets Space.
import test_tabs { BrowserTab, css, role, wait }
import ./helpers {
  Way, button_names, counts, hold_space, open_and_flatten, open_sheet, return_to_regular, tab_to,
  work,
}

with test_tabs

type Prelude = nothing | shortcut | help | click_on_title | tab_to_sheet | shift_on_sheet

test "Space presses for as long as it's held, whenever no button has the focus" {
  set_time_limit(2m)
  tab = open_sheet(1)
  tab.resize(700, 500)
  match Prelude.all[each(0..Prelude.all.size)] {
    :nothing => {}
    :shortcut => tab.press("l")
    :help => for key in ["?", "escape"] { tab.press(key) }
    :click_on_title => {
      tab.press("tab")
      tab.click(css("h1"))
    }
    :tab_to_sheet => tab.press("tab")
    :shift_on_sheet => {
      tab.press("tab")
      tab.key_down("shift")
    }
  }

  for (time, popped) in [(100ms, 0), (500ms, 1)] {
    tab.key_down("space")
    wait(time)
    tab.key_up("space")
    wait(400ms)
    expect counts(tab)[2] == popped
  }
}

test "Space works a button that has the focus, and leaves the sheet alone" {
  tab = open_sheet(1)
  tab.focus("Lamp")
  tab.key_down("space")
  wait(500ms)
  tab.key_up("space")
  expect tab.attribute("Lamp", "aria-pressed") == "true" and counts(tab) == [160, 0, 0]
}

test "a button that was reached by Tab is worked by Space, and keeps the focus" {
  tab = open_sheet(1)
  tab_to(tab, "Lamp")
  hold_space(tab)
  lamp = role(:button, "Lamp")
  expect tab.attribute(lamp, "aria-pressed") == "true" and tab.is_focused(lamp)
  expect counts(tab) == [160, 0, 0]
}

test "a press ends when the focus leaves the sheet" {
  tab = open_sheet(1)
  tab.press("left")
  tab.key_down("space")
  wait(100ms)
  tab.press(each("tab", "?"))
  wait(1s)
  expect counts(tab) == [160, 0, 0]
}

test "a press of Space ends when a pointer presses a button" {
  tab = open_sheet(1)
  tab.key_down("space")
  wait(100ms)
  tab.click("Lamp")
  wait(1s)
  expect counts(tab) == [160, 0, 0]
}

test "Space and the arrows roll the pin alike, whether it was chosen by a click or by its key" {
  tab = open_sheet(1)
  if each(true, false) { tab.click("Rolling pin") } else { tab.press("2") }
  tab.key_down("space")
  for _ in 0..4 { tab.press("right") }
  wait(2s)
  expect counts(tab) == [136, 2, 22]
}

test "after a click on New sheet, Space presses that sheet and doesn't bring another" {
  tab = open_sheet(1)
  tab.click("New sheet")
  wait(1s)
  hold_space(tab)
  expect tab.is_visible("Sheet no. 2") and counts(tab) == [159, 0, 1]
}

test "after the news of a flat sheet is dismissed with the mouse, Space presses the next" {
  set_time_limit(2m)
  tab = open_and_flatten()
  tab.pointer_up()
  wait(1500ms)
  tab.press("1")
  tab_to(tab, "Lamp")
  tab.click("Dismiss")
  hold_space(tab)
  expect counts(tab) == [159, 0, 1] and tab.is_visible("Sheet no. 2")
}

fn Way.is_pointer(self) -> Bool { self is :click | :tap }

// Each button changes one of these.
fn shown(tab: BrowserTab) -> List<Text> {
  tab.texts(css("hgroup span:first-child, [aria-pressed=true], h2"))
}

test "every button works alike by any means, and then has Space only if a key worked it" {
  set_time_limit(8m)
  buttons = button_names()
  tab = open_sheet(1)
  tab.resize(400, 400)
  tab.set_reduced_motion(true)
  for button in buttons {
    var outcomes = Set<List<Text>>()
    for way in Way.all {
      for key in tab.stored_keys(:local) { tab.store(:local, key, none) }
      tab.visit("/?sheet=1")
      tab.press(if button == "Wring" { "2" } else { "3" })
      if button == "Regular" { tab.press("r") }

      // A pointer has to take Space from a button that Tab had reached, too.
      tab_to(tab, "Lamp")
      before = shown(tab)
      work(tab, button, way)
      expect shown(tab) != before
      outcomes.add(shown(tab))
      if tab.is_visible("How it works") { tab.press("escape") }
      if way.is_pointer() {
        tab.press("1")
        return_to_regular(tab)
        hold_space(tab)
        expect counts(tab) == [159, 0, 1]
      } else {
        expect tab.is_focused(role(:button, button))
      }
    }

    expect outcomes.size == 1
  }
}

test "after the help is closed with the mouse, Space presses the sheet and doesn't open it again" {
  tab = open_sheet(1)
  tab.click("Help")
  expect tab.is_visible("How it works")
  tab.click("Back to the bubbles")
  hold_space(tab)
  expect not tab.is_visible("How it works") and counts(tab) == [159, 0, 1]
}

type Exit = button(Way) | escape | click_outside

test "once the help has closed, Space presses the sheet if a pointer opened or closed it" {
  set_time_limit(2m)
  tab = open_sheet(1)
  entrance = each(Way.click, Way.tap, Way.enter)
  work(tab, "Help", entrance)
  exit = each(
    Exit.button(:click),
    Exit.button(:tap),
    Exit.button(:space),
    Exit.escape,
    Exit.click_outside,
  )
  match exit {
    :button(way) => work(tab, "Back to the bubbles", way)
    :escape => tab.press("escape")
    :click_outside => {
      tab.point_at(css("dialog"), -20.0, 100.0)
      tab.pointer_down()
      tab.pointer_up()
    }
  }

  expect not tab.is_visible("How it works")
  is_by_keys = entrance == :enter and exit is :button(:space) | :escape
  hold_space(tab)
  expect tab.is_visible("How it works") == is_by_keys
  expect counts(tab) == if is_by_keys { [160, 0, 0] } else { [159, 0, 1] }
}
