// Steps and readings that the page tests share.
import test_tabs { BrowserTab, TestColor, css, open_tab, role, wait }
import ./roll { Roll }
import ./speaker { Speaker }
import ./vector { Vector }
import ./voices { Note }

// Most of the tests are on the Regular roll.
pub const centers: List<Vector> = Roll.regular.grid.centers

// A tab opens at 1280 by 800. A smaller one is quicker to paint.
pub const small_window = (700, 500)

// A test that's given this speaker can read what was played from `Speaker.play.calls`.
pub data Listener {}

pub Listener is Speaker {
  fn wake(self) {}
  fn play(self, _note: Note) {}
}

pub fn open_sheet(number: Int, size: (Int, Int)? = none) -> BrowserTab {
  open_link("/?sheet={number}", size: size)
}

pub fn open_roll(roll: Roll, number: Int, size: (Int, Int)? = none) -> BrowserTab {
  open_link("/?sheet={number}&roll={roll.name}", size: size)
}

pub fn open_link(address: Str, size: (Int, Int)? = none) -> BrowserTab {
  tab = open_tab(address)
  tab.set_frame_rate(20)
  wait(200ms)
  if size is some((width, height)) {
    tab.resize(width, height)

    // The sheet is fitted to the window in the next frame.
    wait(100ms)
  }

  tab
}

// The counts of whole, joined and popped pockets, as the page shows them.
pub fn counts(tab: BrowserTab) -> List<Int> {
  tab.texts(css(".tally dd")).map(text => text.to_int() else panic("a count isn't a number"))
}

pub fn subtitle(tab: BrowserTab) -> List<Text> { tab.texts(css("hgroup span")) }

pub fn chosen_roll(tab: BrowserTab) -> Text { text_of(tab, ".rolls [aria-pressed=true]") }

pub fn chosen_tool(tab: BrowserTab) -> Text { text_of(tab, ".tools [aria-pressed=true]") }

pub fn advice(tab: BrowserTab) -> Text { text_of(tab, ".advice") }

fn text_of(tab: BrowserTab, selector: Str) -> Text { tab.texts(css(selector)).join(" and ") }

// The top's percentage, the seam's, and the sentence under them.
pub fn gauge(tab: BrowserTab) -> List<Text> { tab.texts(css(".gauge .number, .gauge p")) }

// The roll, the sheet's number and the counts, as in "Regular 1: 157 2 1".
pub fn sheet_in_play(tab: BrowserTab) -> Text {
  number = subtitle(tab)[0].replace("Sheet no. ", "")
  "{chosen_roll(tab)} {number}: {counts(tab).map(count => "{count}").join(" ")}"
}

// Where a place on the sheet is on the stage. The sheet and its margin are 17.4 by 9.7 pitches.
pub fn pixel_of(tab: BrowserTab, place: Vector) -> Vector {
  box = tab.bounding_box(css("#sheet"))
  middle = Vector { x: box.width / 2.0, y: box.height / 2.0 }
  if box.width >= box.height {
    return middle + place * min(box.width / 17.4, box.height / 9.7)
  }

  middle + Vector { x: place.y, y: place.x } * min(box.height / 17.4, box.width / 9.7)
}

pub fn point_at(tab: BrowserTab, place: Vector) {
  pixel = pixel_of(tab, place)
  tab.point_at(css("#sheet"), pixel.x, pixel.y)
}

pub fn touch(tab: BrowserTab, place: Vector, finger: Int = 1) {
  pixel = pixel_of(tab, place)
  tab.finger_down(css("#sheet"), pixel.x, pixel.y, finger: finger)
}

pub fn press(tab: BrowserTab, place: Vector, time: Duration) {
  point_at(tab, place)
  tab.pointer_down()
  wait(time)
  tab.pointer_up()
}

// No time passes between the press and letting go.
pub fn click(tab: BrowserTab, place: Vector) {
  point_at(tab, place)
  tab.pointer_down()
  tab.pointer_up()
}

// Drags along the sheet's middle line, and leaves the pointer down.
pub fn drag_and_hold(tab: BrowserTab, from_x: F64, to_x: F64) {
  point_at(tab, Vector { x: from_x })
  tab.pointer_down()
  point_at(tab, Vector { x: to_x })
}

// Regular sheet 1, with pocket 71 popped, and 52 joined to 53.
pub fn open_begun_sheet() -> BrowserTab {
  tab = open_sheet(1, size: small_window)
  press(tab, centers[71], 500ms)
  wait(2s)
  press(tab, centers[53], 300ms)
  expect counts(tab) == [157, 2, 1] and subtitle(tab) == ["Sheet no. 1", "1 popped in all"]
  tab
}

// Regular sheet 42, with the rope still held and crackling.
pub fn open_in_cascade() -> BrowserTab {
  tab = open_sheet(42, size: small_window)
  tab.click("Wring")
  drag_and_hold(tab, -4.0, 4.0)
  wait(1500ms)
  expect 10 < counts(tab)[2] < 150
  tab
}

// Opens sheet 1 and pops all of it, and leaves the pin held down.
pub fn open_and_flatten() -> BrowserTab {
  tab = open_sheet(1)
  tab.resize(600, 500)
  tab.click("Rolling pin")
  point_at(tab, Vector { x: -8.5, y: -3.0 })
  tab.pointer_down()

  // A steady pace leaves none, where a rush would skip a few strong pockets at the edges.
  for (y, direction) in [(-3.0, 1.0), (0.0, -1.0), (3.0, 1.0)] {
    for step in -6..=6 {
      point_at(tab, Vector { x: 1.4 * direction * F64(step), y })
      wait(300ms)
    }
  }

  tab
}

// The sheet lies unwound, its popped count is the total, and neither changes.
pub fn expect_at_rest(tab: BrowserTab, total: Int) {
  wait(100ms)
  at_first = counts(tab)
  expect at_first[2] == total and color_at(tab, Vector { y: -4.4 }).a > 0
  wait(3s)
  expect counts(tab) == at_first and subtitle(tab)[1] == "{total} popped in all"
}

pub fn hold_space(tab: BrowserTab) {
  tab.key_down("space")
  wait(600ms)
  tab.key_up("space")
}

// Goes round by Tab, from where the focus is, until it's on this button.
pub fn tab_to(tab: BrowserTab, button: Str) {
  for _ in 0..2 * tab.count(css("button")) {
    tab.press("tab")
    if tab.is_focused(role(:button, button)) { return }
  }

  panic("Tab never reaches {button}")
}

// The ways to work a button.
pub type Way = click | tap | space | enter

pub fn work(tab: BrowserTab, button: Str, way: Way) {
  match way {
    :click => tab.click(role(:button, button))
    :tap => tab.tap(role(:button, button))
    :space | :enter => {
      tab_to(tab, button)
      tab.press(way.name)
    }
  }
}

// This goes by the key, which leaves the focus where it is.
pub fn return_to_regular(tab: BrowserTab) {
  while tab.attribute("Regular", "aria-pressed") != "true" { tab.press("r") }
}

// The names are read from the page, so a button that's added later is tested too.
pub fn button_names() -> List<Text> {
  tab = open_sheet(1)
  tab.focus(css("#sheet"))
  var names = List<Text>()
  for _ in 0..tab.count(css("button")) {
    tab.press("tab")
    names.push(tab.name_of(css("button:focus")))
  }

  tab.close()
  names
}

// Takes the pointer off the stage, and waits for the sheet to come to rest.
pub fn stand_back(tab: BrowserTab) {
  tab.hover(css("h1"))
  wait(1s)
}

// The lamp tints each pocket that has air, so that it's far less clear than a flat one.
pub fn flat_among(tab: BrowserTab, roll: Roll, pockets: [Int]) -> List<Int> {
  tab.press("l")

  // The pointer takes over the aim from the keys, so that the finger leaves with it.
  point_at(tab, Vector {})
  stand_back(tab)

  // A flat one's crease may gleam at its middle.
  spots = [Vector {}, Vector { y: roll.grid.pocket_radius() / 2.0 }]
  flat = pockets.filter(
    pocket => spots.any(spot => color_at(tab, roll.grid.centers[pocket] + spot).a < 128)
  )
  tab.press("l")
  flat
}

pub fn is_amber(color: TestColor) -> Bool { color.r > color.b + 60 }

pub fn color_at(tab: BrowserTab, place: Vector) -> TestColor {
  color_at_pixel(tab, pixel_of(tab, place))
}

pub fn color_at_pixel(tab: BrowserTab, pixel: Vector) -> TestColor {
  overhang = tab.bounding_box(css("#sheet")).y - tab.bounding_box(css("canvas")).y
  tab.color_at(css("canvas"), pixel.x, pixel.y + overhang)
}
