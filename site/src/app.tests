import test_tabs { css, open_tab }

with test_tabs

test "the page opens on a sheet of clear film" {
  tab = open_tab("/")
  box = tab.bounding_box(css("canvas"))
  expect tab.color_at(css("canvas"), 2.0, 2.0).a == 0
  expect 0 < tab.color_at(css("canvas"), box.width / 2.0, box.height / 2.0).a < 255
}
