import ./tool { Tool }
import ./vector { Vector }

// Drags a tool across the sheet, leaves it held, and returns how many pockets went flat.
fn drag(edit in_play: Bench, seconds: F64) -> Int {
  in_play.hold(1, Vector { x: -4.0 })
  in_play.move(1, Vector { x: 4.0 })
  in_play.advance(seconds).sum(broken => broken.flattened.size)
}

test "a roll that has never been used starts whole, at the number in play" {
  var shelf = Shelf(), in_play = Bench(:regular, 42)
  shelf.swap(edit in_play, :jumbo)
  expect in_play.number == 42 and in_play.sheet == Roll.jumbo.tear_off(42)
  in_play = in_play.with_next_sheet()
  shelf.swap(edit in_play, :fine)
  expect in_play.number == 43 and in_play.sheet == Roll.fine.tear_off(43)
  shelf.swap(edit in_play, :regular)
  expect in_play.number == 42
}

test "a sheet that's put aside in the middle of a cascade comes back at rest" {
  var shelf = Shelf(), in_play = Bench(:regular, 42)
  in_play.choose(:wring)
  expect drag(edit in_play, 1.5) > 0
  left = copy in_play
  expect not in_play.advance(0.5).is_empty()

  in_play = copy left
  shelf.swap(edit in_play, :jumbo)
  shelf.swap(edit in_play, :regular)
  expect in_play.is_still() and in_play.advance(3.0).is_empty()
  expect in_play.sheet.chambers == left.sheet.chambers and in_play.sheet.seams == left.sheet.seams
}

type Tenths = Int where 0 <= it <= 12

test "however the rolls are changed, each sheet is as it was left, and each pop is counted once" (
  turns: [(Roll, Tool, Tenths); 6],
) {
  set_time_limit(2m)
  var shelf = Shelf(), in_play = Bench(:regular, 1), total = 0
  var last_seen = Map.of(Roll.all, roll => (roll, roll.tear_off(1)))
  for (roll, tool, tenths) in turns {
    in_play.choose(tool)
    if roll != in_play.roll {
      shelf.swap(edit in_play, roll)
      expect in_play.tool == tool and in_play.advance(0.1).is_empty()
    }

    expect in_play.sheet.chambers == last_seen[roll].chambers
    expect in_play.sheet.seams == last_seen[roll].seams
    total += drag(edit in_play, F64(tenths) / 10.0)
    last_seen[roll] = in_play.sheet
  }

  expect total == last_seen.values().sum(sheet => sheet.chambers.tally().popped)
}
