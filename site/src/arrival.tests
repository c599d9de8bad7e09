// Which sheet a link, Back or Forward opens, and the address that the page then shows.
import test_tabs { open_tab, wait }
import ./helpers {
  centers, click, color_at, counts, is_amber, open_begun_sheet, open_link, sheet_in_play, subtitle,
}
import ./roll { Roll }
import ./vector { Vector }

with test_tabs

test "a link opens its roll, and an unknown roll means Regular" {
  for (link, address, pockets) in [
    ("/?sheet=42&roll=jumbo", "/?sheet=42&roll=jumbo", 40),
    ("/?roll=fine&sheet=42", "/?sheet=42&roll=fine", 360),
    ("/?sheet=42&roll=regular", "/?sheet=42", 160),
    ("/?sheet=42&roll=huge", "/?sheet=42", 160),
  ] {
    tab = open_link(link)
    expect tab.is_visible("Sheet no. 42") and counts(tab) == [pockets, 0, 0]
    expect tab.address() == address
    tab.close()
  }
}

test "a link that names no real sheet gets one all the same" {
  for address in ["/", "/?sheet=0", "/?sheet=bubbles", "/?sheet=99999999999999999999"] {
    tab = open_tab(address)
    expect counts(tab) == [160, 0, 0] and not tab.is_visible("Sheet no. 0")
    tab.close()
  }
}

test "a link with no good number opens its roll's kept sheet, or any if it has none" {
  set_time_limit(2m)
  tab = open_begun_sheet()
  for (link, expected) in [
    ("/?sheet=9&roll=jumbo", "Jumbo 9: 40 0 0"),
    ("/?from=a-friend", "Jumbo 9: 40 0 0"),
    ("/?sheet=0", "Regular 1: 157 2 1"),
    ("/?roll=jumbo", "Jumbo 9: 40 0 0"),
    ("/?roll=huge", "Regular 1: 157 2 1"),
    ("/?sheet=bubbles&roll=jumbo", "Jumbo 9: 40 0 0"),
  ] {
    tab.visit(link)
    expect sheet_in_play(tab) == expected
  }

  tab.visit("/?roll=fine")
  any_fine = sheet_in_play(tab)
  expect counts(tab) == [360, 0, 0]
  tab.visit("/")
  expect sheet_in_play(tab) == any_fine
}

test "the sheet after the last number is the first, and a link past the last names none" {
  tab = open_link("/?sheet=999999&roll=jumbo")
  tab.press("n")
  wait(1s)
  expect sheet_in_play(tab) == "Jumbo 1: 40 0 0" and tab.address() == "/?sheet=1&roll=jumbo"
  tab.press("4")
  click(tab, Roll.jumbo.grid.centers[0])
  tab.visit("/?sheet=1000000&roll=jumbo")
  expect sheet_in_play(tab) == "Jumbo 1: 39 0 1" and tab.address() == "/?sheet=1&roll=jumbo"
}

test "a first visit opens Regular, and so does one whose last roll is damaged" {
  tab = open_link("/")
  first = sheet_in_play(tab)
  expect counts(tab) == [160, 0, 0]
  tab.store(:local, "roll", "huge")
  tab.visit("/")
  expect sheet_in_play(tab) == first
}

test "a sheet outlasts a reload and its own link, and gives way to a link to another number" {
  tab = open_begun_sheet()
  tab.reload()
  wait(200ms)
  expect sheet_in_play(tab) == "Regular 1: 157 2 1" and subtitle(tab)[1] == "1 popped in all"
  out_of_the_gleam = centers.map(at => at + Vector { y: 0.2 })
  expect [51, 52, 53, 54].filter(it => is_amber(color_at(tab, out_of_the_gleam[it]))) == [52, 53]
  expect is_amber(color_at(tab, (centers[52] + centers[53]) / 2.0))

  tab.click("Fine")
  tab.visit("/")
  expect sheet_in_play(tab) == "Fine 1: 360 0 0" and tab.address() == "/?sheet=1&roll=fine"
  tab.visit("/?sheet=1")
  expect sheet_in_play(tab) == "Regular 1: 157 2 1"
  tab.visit("/?sheet=7")
  tab.visit("/?sheet=1")
  expect sheet_in_play(tab) == "Regular 1: 160 0 0" and subtitle(tab)[1] == "1 popped in all"
}

// These pages are all loaded afresh. The scripts in test/ try the back/forward cache too.
test "Back and Forward show their roll's kept sheet, whatever its number, and a reload doesn't" {
  tab = open_begun_sheet()
  tab.visit("/")
  tab.press("n")
  tab.press("r")
  tab.back()
  expect sheet_in_play(tab) == "Regular 2: 160 0 0" and tab.address() == "/?sheet=2"
  tab.forward()
  expect sheet_in_play(tab) == "Jumbo 2: 40 0 0" and subtitle(tab)[1] == "1 popped in all"

  tab.store(:local, "sheet.jumbo", `{"number":9,"wear":{"flat":[0],"open":[]}}`)
  tab.reload()
  expect sheet_in_play(tab) == "Jumbo 2: 40 0 0"
}
