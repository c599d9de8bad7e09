import test_tabs { wait }
import ./helpers {
  centers, counts, expect_at_rest, open_begun_sheet, open_in_cascade, open_link, open_roll,
  open_sheet, press, sheet_in_play, subtitle,
}

with test_tabs

test "a reload in the middle of a cascade brings the sheet back at rest" {
  tab = open_in_cascade()
  total = counts(tab)[2]
  tab.reload()
  expect subtitle(tab) == ["Sheet no. 42", "{total} popped in all"]
  expect_at_rest(tab, total)
}

test "all three sheets outlast a closed tab, each with its own number" {
  set_time_limit(2m)
  first = open_begun_sheet()
  first.press("r")
  first.press("n")
  wait(1s)
  press(first, Roll.jumbo.grid.centers[0], 600ms)
  first.press("r")
  first.press("n")
  first.close()

  tab = open_link("/")
  for expected in ["Fine 3: 360 0 0", "Regular 1: 157 2 1", "Jumbo 2: 39 0 1"] {
    expect sheet_in_play(tab) == expected and subtitle(tab)[1] == "2 popped in all"
    tab.press("r")
  }
}

test "a damaged sheet starts whole, and the rolls keep their sheets when nothing can be saved" {
  tab = open_begun_sheet()
  tab.store(:local, "sheet.regular", `{"number":1,"wear":{"fl`)
  tab.reload()
  wait(200ms)
  expect sheet_in_play(tab) == "Regular 1: 160 0 0" and subtitle(tab)[1] == "1 popped in all"

  tab.set_storage_full(true)
  press(tab, centers[71], 500ms)
  for _ in 0..3 { tab.press("r") }
  expect sheet_in_play(tab) == "Regular 1: 159 0 1" and subtitle(tab)[1] == "2 popped in all"
}

fn seam_between(a: Int, b: Int) -> Int {
  Roll.regular.grid.pairs().find((a, b)) else panic("they don't touch")
}

// On sheet 1, the seam between pockets 52 and 53 is weak, and that between 53 and 54 is sound.
test "a saved sheet that couldn't have got that way starts whole, and keeps its number" {
  set_time_limit(2m)
  tab = open_roll(:fine, 5)
  (weak, sound) = (seam_between(52, 53), seam_between(53, 54))
  for (flat, open, expected) in [
    ("71", "{weak}", "Regular 1: 157 2 1"),
    ("52,71", "{weak}", "Regular 1: 160 0 0"),
    ("71", "{sound}", "Regular 1: 160 0 0"),
    ("71,160", "", "Regular 1: 160 0 0"),
  ] {
    tab.store(
      :local,
      "sheet.regular",
      "\{\"number\":1,\"wear\":\{\"flat\":[{flat}],\"open\":[{open}]}}",
    )
    tab.click("Regular")
    expect sheet_in_play(tab) == expected
    tab.click("Fine")
  }
}

test "a sheet that was saved flat is replaced, and adds nothing to the total" {
  tab = open_sheet(1)
  wear = Wear { flat: List.filled_by(40, pocket => pocket), open: [] }
  tab.store(:local, "sheet.jumbo", json.encode(SavedSheet { number: 4, wear }))
  tab.visit("/?sheet=4&roll=jumbo")
  wait(1s)
  expect sheet_in_play(tab) == "Jumbo 5: 40 0 0" and subtitle(tab).size == 1
}

test "with two tabs, the last to change a roll's sheet wins, and putting it aside isn't a change" {
  set_time_limit(2m)
  (first, second) = (open_sheet(1), open_sheet(1))
  press(first, centers[71], 500ms)
  press(second, centers[53], 800ms)
  expect sheet_in_play(first) == "Regular 1: 159 0 1"
  first.click("Fine")
  second.reload()
  expect sheet_in_play(second) == "Regular 1: 158 0 2"
  first.click("Regular")
  expect sheet_in_play(first) == "Regular 1: 158 0 2"

  // Each tab now changes a roll of its own, and neither undoes the other's.
  second.click("Jumbo")
  second.press("n")
  press(first, centers[0], 500ms)
  second.visit("/")
  expect sheet_in_play(second) == "Regular 1: 157 0 3" and subtitle(second)[1] == "4 popped in all"
  first.click("Jumbo")
  expect sheet_in_play(first) == "Jumbo 2: 40 0 0"
}

test "a change that couldn't be saved still wins over another tab's earlier one, in its own tab" {
  (first, second) = (open_sheet(1), open_sheet(1))
  press(second, centers[53], 800ms)
  first.set_storage_full(true)
  press(first, centers[71], 500ms)
  first.click("Fine")
  first.click("Regular")
  expect sheet_in_play(first) == "Regular 1: 159 0 1"
}
