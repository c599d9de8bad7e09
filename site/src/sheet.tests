import ./chambers { Fate, Tally }

// Pockets in a line, with limits in kilopascals. Seam n is between pocket n and the next.
fn strip(films: [Int], seams: [Int]) -> Sheet {
  Sheet(
    List.filled_by(films.size, i => films[i] * 1000),
    List.filled_by(seams.size, i => Seam { a: i, b: i + 1, strength: seams[i] * 1000 }),
  )
}

// Holds loads, in kilopascals, until something gives way or a second's worth of ticks has passed.
fn press(edit sheet: Sheet, loads: [Int]) -> Break? {
  for _ in 0..200 {
    sheet.bear(List.filled_by(loads.size, i => loads[i] * 1000))
    if sheet.give_way() is some(broken) { return broken }
  }

  none
}

test "a pocket holds a load that's under its limit, and bursts under one that reaches it" {
  var sheet = strip([100, 100], [300])
  expect press(edit sheet, [99, 0]) is none
  expect sheet.top_strain(0).percent() == 98
  expect press(edit sheet, [100, 0])
    == Break { part: :top(0), pocket: 0, flattened: [0], load: 100_000 }
  expect press(edit sheet, [900, 0]) is none
}

test "a seam that's weaker than the top passes the air next door" {
  var sheet = strip([120, 120, 120], [100, 300])
  expect press(edit sheet, [0, 150, 0])
    == Break { part: :seam(0), pocket: 1, flattened: [], load: 0 }
  expect sheet.chambers.tally() == Tally { whole: 1, joined: 2, popped: 0 }

  // The pressed pocket had lost half of its room, and now each has lost a quarter.
  expect (sheet.squeeze(0), sheet.squeeze(1), sheet.squeeze(2)) == (250, 250, 0)
}

test "a joined pair takes twice the load, bursts at its weaker top and goes flat together" {
  var sheet = strip([110, 160, 120], [60, 300])
  _ = press(edit sheet, [0, 100, 0])
  expect press(edit sheet, [0, 215, 0]) is none
  expect press(edit sheet, [0, 225, 0])
    == Break { part: :top(0), pocket: 0, flattened: [0, 1], load: 224_628 }
  expect sheet.chambers.fates == [:popped, :popped, :whole]
}

test "three or more joined pockets hold up their loads together" {
  count = each(3, 4, 5)
  var sheet = strip(List.filled(count, 100), List.filled(count - 1, 10))
  on_first = List.filled_by(count, pocket => if pocket == 0 { 1 } else { 0 })
  for _ in 1..count { _ = press(edit sheet, on_first.map(share => share * 90)) }
  expect sheet.chambers.tally().joined == count

  // 25 kilopascals each takes a fifth of their room.
  expect press(edit sheet, on_first.map(share => share * 25 * count)) is none
  for pocket in 0..count { expect sheet.squeeze(pocket) == 200 }
  expect press(edit sheet, on_first.map(share => share * 99 * count)) is none
  expect press(edit sheet, on_first.map(share => share * 100 * count))?.load == 100_000 * count
}

test "when a pocket joins a pair, the air evens out over all three, and both seams stay open" {
  var sheet = strip([190, 190, 190, 190], [25, 100, 300])
  expect press(edit sheet, [30, 0, 0, 0])?.part == :seam(0)

  // The pair has lost half of its room, and the pocket beyond the third a fifth.
  expect press(edit sheet, [200, 0, 0, 25])?.part == :seam(1)
  expect List.filled_by(4, pocket => sheet.squeeze(pocket)) == [333, 333, 333, 200]
  expect sheet.seams.map(seam => seam.is_open) == [true, true, false]
}

test "when a pocket passes its air to a pair, that evens out over all three too" {
  var sheet = strip([190, 190, 190], [25, 100])
  _ = press(edit sheet, [30, 0, 0])
  expect press(edit sheet, [0, 0, 0]) is none
  expect press(edit sheet, [0, 0, 100])?.pocket == 2
  expect List.filled_by(3, pocket => sheet.squeeze(pocket)) == [166, 166, 166]
}

test "a weak seam holds when the pocket next door pushes back on it" {
  var sheet = strip([120, 190], [60])
  expect press(edit sheet, [150, 100])?.part == :top(0)
}

test "a seam that opens into a popped pocket lets the air out" {
  var sheet = strip([50, 150], [80])
  expect press(edit sheet, [70, 0])?.part == :top(0)
  expect press(edit sheet, [0, 140])
    == Break { part: :seam(0), pocket: 1, flattened: [1], load: 81_818 }
}

// A heavy load takes the pressure from 90 to 100 kilopascals in one tick.
test "when both pass their limits at once, the one that's further past gives way" {
  for (film, seam, part) in [(96, 95, Part.seam(0)), (95, 96, Part.top(0)), (95, 95, Part.top(0))] {
    var sheet = strip([film, 190], [seam])
    expect press(edit sheet, [900, 0])?.part == part
  }
}

test "a prick flattens a pocket once, and leaves even a feeble seam beside it shut" {
  var sheet = strip([190, 100], [1])
  expect sheet.prick(0) == Break { part: :pinhole(0), pocket: 0, flattened: [0], load: 0 }
  expect sheet.prick(0) is none and press(edit sheet, [0, 0]) is none
  expect sheet.chambers.fates == [:popped, :whole] and not sheet.seams[0].is_open
}

test "a prick lets out both of a joined pair, with whatever load they still held" {
  var sheet = strip([120, 120, 120], [100, 300])
  expect press(edit sheet, [0, 150, 0])?.part == :seam(0)
  expect sheet.prick(1) == Break { part: :pinhole(1), pocket: 1, flattened: [0, 1], load: 66_666 }
  expect sheet.chambers.fates == [:popped, :popped, :whole]
}

fn fates_with(sheet: Sheet, flat: List<Int>, open: List<Int>) -> List<Fate>? {
  sheet.with_wear(Wear { flat, open })?.chambers.fates
}

test "wear is refused if it names no pocket or seam, or if an open seam would hold air back" {
  sheet = strip([120, 120, 120], [60, 60])
  expect fates_with(sheet, [2], [0]) == [:joined, :joined, :popped]
  expect fates_with(sheet, [0, 1], [0]) == [:popped, :popped, :whole]
  expect fates_with(sheet, [3], []) is none and fates_with(sheet, [-1], []) is none
  expect fates_with(sheet, [], [2]) is none and fates_with(sheet, [], [-1]) is none
  expect fates_with(sheet, [1, 1], []) is none and fates_with(sheet, [], [0, 0]) is none
  expect fates_with(sheet, [0], [0]) is none
}

test "wear is refused if a top would have burst before the seam could open" {
  expect fates_with(strip([100, 131], [130]), [], [0]) == [:joined, :joined]
  expect fates_with(strip([100, 130], [130]), [], [0]) is none

  // Whichever seam opens first, it joins the middle pocket to a top that's weaker than the other.
  expect fates_with(strip([100, 190, 100], [120, 130]), [], [0, 1]) is none

  // These can both open, but only if the stronger goes first.
  expect fates_with(strip([100, 190, 125], [120, 130]), [], [0, 1]) == [:joined, :joined, :joined]
}

test "wear is refused if it has a ring of open seams, since the last would have felt nothing" {
  ring = [(0, 1), (1, 2), (2, 0)].map(((a, b)) => Seam { a, b, strength: 60_000 })
  sheet = Sheet(List.filled(3, 100_000), ring)
  expect fates_with(sheet, [], [0, 2]) == [:joined, :joined, :joined]
  expect fates_with(sheet, [], [0, 1, 2]) is none
  expect fates_with(sheet, [0, 1, 2], [0, 1, 2]) is none
}

type Film = Int where 100 <= it <= 140
type Weld = Int where 90 <= it <= 135
type Side = Int where 0 <= it < 6

// The seams here overlap the films, so which of them can open depends on the order.
test "whatever wear a strip really gets is restored" (
  films: [Film; 6],
  welds: [Weld; 5],
  pressed: [Side; 8],
) {
  whole = strip(films.map(film => Int(film)), welds.map(weld => Int(weld)))
  var sheet = copy whole
  for pocket in pressed {
    _ = press(edit sheet, List.filled_by(6, other => if other == pocket { 2000 } else { 0 }))
    expect whole.with_wear(sheet.wear())?.chambers.fates == sheet.chambers.fates
  }
}
