import test_tabs
import ./helpers { centers, color_at, counts, open_sheet }
import ./vector { Vector }

with test_tabs

test "the page opens on a whole sheet of clear film" {
  tab = open_sheet(1)
  expect tab.is_visible("Sheet no. 1") and counts(tab) == [160, 0, 0]
  expect color_at(tab, Vector { x: 8.6 }).a == 0
  expect 0 < color_at(tab, centers[71]).a < 128
}

test "random clicks and keys break nothing" {
  set_time_limit(2m)
  tab = open_sheet(1)
  tab.resize(700, 500)
  tab.run_random_steps(30)
}
