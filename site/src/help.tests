// What the help says, and what it keeps from the sheet.
import test_tabs { css }
import ./helpers { centers, chosen_tool, click, open_sheet, point_at, sheet_in_play }

with test_tabs

test "each key does what the help says" {
  tab = open_sheet(1)
  tab.press("?")
  expect tab.texts(css(".shortcuts dt")).size == 9
  expect tab.has_text(css(".help"), "R, which goes Fine, Regular, Jumbo and round again")
  tab.click("Back to the bubbles")
  for (key, label) in [
    ("2", "Rolling pin"), ("3", "Wring"), ("4", "Needle"), ("1", "Fingertip"), ("l", "Lamp"),
  ] {
    tab.press(key)
    expect tab.attribute(label, "aria-pressed") == "true"
  }

  tab.press("r")
  expect tab.attribute("Jumbo", "aria-pressed") == "true"
  tab.press("s")
  tab.press("n")
  expect tab.attribute("Sound", "aria-pressed") == "false" and tab.is_visible("Sheet no. 2")
  tab.click("Help")
  expect tab.is_visible("How it works")
  tab.press("escape")
  expect not tab.is_visible("How it works")
}

test "the help tells of the needle" {
  tab = open_sheet(1)
  tab.press("?")
  expect tab.has_text(css(".help"), "tap a pocket with the needle")
  expect tab.has_text(css(".shortcuts"), "Needle")
}

test "no key reaches the sheet or the controls while the help is open" {
  tab = open_sheet(1)
  tab.press("4")
  click(tab, centers[0])
  point_at(tab, centers[71])
  for key in ["?", "n", "r", "2", "l", "s", "space"] { tab.press(key) }
  expect tab.is_visible("How it works")
  tab.press("escape")
  expect not tab.is_visible("How it works")
  expect sheet_in_play(tab) == "Regular 1: 159 0 1" and chosen_tool(tab) == "Needle"
  expect tab.attribute("Lamp", "aria-pressed") == "false"
  expect tab.attribute("Sound", "aria-pressed") == "true"
}
