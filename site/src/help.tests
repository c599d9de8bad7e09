// What the help says.
import test_tabs { css }
import ./helpers { open_sheet }

with test_tabs

test "each key does what the help says" {
  tab = open_sheet(1)
  tab.press("?")
  expect tab.texts(css(".shortcuts dt")).size == 9
  expect tab.has_text(css(".help"), "R, which goes Fine, Regular, Jumbo and round again")
  tab.click("Back to the bubbles")
  for (key, label) in [
    ("2", "Rolling pin"), ("3", "Wring"), ("4", "Needle"), ("1", "Fingertip"), ("l", "Lamp"),
  ] {
    tab.press(key)
    expect tab.attribute(label, "aria-pressed") == "true"
  }

  tab.press("r")
  expect tab.attribute("Jumbo", "aria-pressed") == "true"
  tab.press("s")
  tab.press("n")
  expect tab.attribute("Sound", "aria-pressed") == "false" and tab.is_visible("Sheet no. 2")
  tab.click("Help")
  expect tab.is_visible("How it works")
  tab.press("escape")
  expect not tab.is_visible("How it works")
}

test "the help tells of the needle" {
  tab = open_sheet(1)
  tab.press("?")
  expect tab.has_text(css(".help"), "tap a pocket with the needle")
  expect tab.has_text(css(".shortcuts"), "Needle")
}
