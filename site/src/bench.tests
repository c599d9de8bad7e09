import math { tau }
import ./sheet { Seam }
import ./strain { Limit }

// Most of these tests are on the Regular roll.
const grid = Roll.regular.grid
const middle = grid.pocket_at(7, 4)

fn with_sheet(take sheet: Sheet) -> Bench { Bench { ..Bench(:regular, 1), sheet } }

fn popped(bench: Bench) -> Int { bench.sheet.chambers.tally().popped }

test "a held fingertip pops the pocket under it, but a quick tap only dents it" {
  var bench = Bench(:regular, 1)
  bench.hold(1, grid.centers[middle])
  expect bench.advance(0.1).is_empty() and bench.sheet.squeeze(middle) > 200
  bench.release(1)
  expect bench.advance(0.5).is_empty() and bench.is_still()

  bench.hold(1, grid.centers[middle])
  expect bench.advance(0.45).map(broken => broken.flattened) == [[middle]]
}

test "when a pocket bursts, its six neighbors take the load although the finger has gone" {
  var bench = Bench(:regular, 1)
  bench.hold(1, grid.centers[middle])
  while bench.advance(tick_seconds).is_empty() {}
  bench.release(1)
  _ = bench.advance(tick_seconds)
  loaded = List.filled_by(grid.size(), pocket => pocket).filter(pocket => bench.loads[pocket] > 0)
  expect loaded == [54, 55, 70, 72, 86, 87]
}

test "under every tool, a burst pocket's load is added to what the tool presses on its neighbors" {
  var bench = Bench(:regular, 1)
  bench.choose(each(Tool.finger, Tool.pin, Tool.wring))
  bench.hold(1, grid.centers[middle])
  if bench.tool == :wring { bench.move(1, grid.centers[0]) }
  var broken: Break? = none
  while broken?.outcome() != :burst { broken = bench.tick() }
  burst = broken else panic("the loop ended on one")

  after_burst = copy bench.sheet
  var spared = copy bench
  spared.landed = Landed(grid.size())
  _ = bench.tick()
  _ = spared.tick()
  extra = List.filled_by(grid.size(), pocket => bench.loads[pocket] - spared.loads[pocket])
  for pocket, at in grid.centers {
    is_beside = burst.flattened.any(flat => grid.centers[flat].distance_to(at) < 1.01)
    expect (extra[pocket] > 0) == (is_beside and after_burst.has_air(pocket))
  }

  // A fiftieth has faded by now, and each neighbor may lose a pascal to rounding.
  expect 0 <= burst.load * 49 / 50 - extra.sum() <= extra.count(load => load > 0)
}

test "two fingers press at once, and one can lift while the other stays" {
  var bench = Bench(:regular, 1)
  bench.hold(1, grid.centers[0])
  bench.hold(2, grid.centers[middle])
  _ = bench.advance(0.1)
  bench.release(1)
  _ = bench.advance(0.5)
  expect bench.sheet.has_air(0) and not bench.sheet.has_air(middle)
}

test "two fingers on one pocket press twice as hard as one" {
  var bench = Bench(:regular, 1)
  bench.hold(1, grid.centers[middle])
  bench.hold(2, grid.centers[middle])
  _ = bench.tick()
  expect bench.loads[middle] == 2 * 2_600
}

test "a fingertip presses a whole pocket no harder after a minute than after two seconds" {
  for seconds in [2.0, 60.0] {
    grip = Grip { id: 1, start: Vector {}, at: grid.centers[middle], seconds }
    expect finger.load_at(grip, grid, middle, 1) == 900_000.0
  }
}

test "choosing the tool that's in hand doesn't let go of it" {
  var bench = Bench(:regular, 1)
  bench.hold(1, grid.centers[middle])
  bench.choose(:finger)
  _ = bench.advance(0.45)
  expect not bench.sheet.has_air(middle)
}

test "the frame rate doesn't change what happens" {
  var slow = Bench(:regular, 5), fast = Bench(:regular, 5)
  slow.hold(1, Vector { x: 0.1, y: 0.2 })
  fast.hold(1, Vector { x: 0.1, y: 0.2 })
  for _ in 0..32 { _ = slow.advance(1.0 / 16.0 + 0.0001) }
  for _ in 0..256 { _ = fast.advance((1.0 / 16.0 + 0.0001) / 8.0) }
  expect popped(slow) > 1 and slow.sheet == fast.sheet
}

test "a fingertip alone can finish a sheet, and pops each pocket once" {
  for number in 1..=5 {
    var bench = Bench(:regular, number), flattened = List<Int>()
    for pocket, at in grid.centers {
      bench.hold(1, at)
      while bench.sheet.has_air(pocket) and bench.grips[0].seconds < 3.0 {
        for broken in bench.advance(0.05) { flattened.extend(broken.flattened) }
      }
    }

    expect flattened.sorted() == List.filled_by(grid.size(), pocket => pocket)
  }
}

// On sheet 105143, weak seams run between these nine pockets.
test "a fingertip pops nine pockets that it has joined" {
  var bench = Bench(:regular, 105_143)
  for pocket in [47, 27, 44, 30, 28] {
    bench.hold(1, grid.centers[pocket])
    while bench.sheet.chambers.fates[pocket] == :whole { _ = bench.advance(0.05) }
    bench.release(1)
    _ = bench.advance(0.3)
  }

  for pocket in [47, 27, 44, 30, 28, 26, 43, 29, 46] {
    bench.hold(1, grid.centers[pocket])
    _ = bench.advance(1.5)
  }

  expect bench.sheet.chambers.sharing(46).size == 9 and popped(bench) == 0
  _ = bench.advance(5.0)
  expect not bench.sheet.has_air(46)
}

type Pocket = Int where 0 <= it < 160

// A sheet of the roll's thickest film, whose pockets from `first` to `last` share their air.
fn sheet_with_chamber(first: Pocket, last: Pocket) -> Sheet {
  seams = List.filled_by(grid.size() - 1, a => {
    Seam { a, b: a + 1, strength: if first <= a < last { 1 } else { 400_000 } }
  })

  var sheet = Sheet(List.filled(grid.size(), 190_000), seams)
  while sheet.chambers.of[first] != sheet.chambers.of[last] {
    joined = sheet.chambers.of[first]
    loads: List<Pascals> = sheet.chambers.of.map(of => if of == joined { 10_000 } else { 0 })
    sheet.bear(loads)
    _ = sheet.give_way()
  }

  sheet
}

test "a fingertip that's held on any pocket pops it, however many share its air" (
  pockets: [Pocket; 3],
) {
  [first, pressed, last] = pockets.sorted() else panic("there are three")
  var bench = with_sheet(sheet_with_chamber(first, last))
  bench.hold(1, grid.centers[pressed])

  // A lone pocket takes 0.4 seconds, and each that's joined to it may add as much.
  bench.grips[0].seconds = 0.4 * F64(last - first)
  _ = bench.advance(0.4)
  expect not bench.sheet.has_air(pressed)
}

// The sums of loads aren't proved to fit, and these are the largest that two hands can make.
test "ten fingers at their hardest burst the largest chamber, and its load pops the last pocket" {
  var bench = with_sheet(sheet_with_chamber(0, grid.size() - 2))
  for id in 1..=10 { bench.hold(id, grid.centers[middle]) }
  for edit grip in bench.grips { grip.seconds = 86_400.0 }
  expect bench.advance(1.0).map(broken => broken.flattened.size) == [159, 1]
  bench.release_all()
  expect bench.is_used_up()
}

// Drives the pin along the middle of sheet 1 from left to right, with a hand that takes this long.
fn rolled(seconds: F64) -> Bench {
  var bench = Bench(:regular, 1)
  bench.choose(:pin)
  bench.hold(1, Vector { x: -9.0 })
  for step in 1..=100 {
    bench.move(1, Vector { x: -9.0 + 0.18 * F64(step) })
    _ = bench.advance(seconds / 100.0)
  }

  _ = bench.advance(2.5)
  bench
}

fn popped_in_row(bench: Bench, row: Int) -> Int {
  bench.sheet.chambers.fates[grid.pocket_at(0, row)..grid.pocket_at(0, row + 1)].count(
    fate => fate == :popped
  )
}

test "the pin flattens the lane under it, however quickly the hand goes" {
  bench = rolled(each(0.1, 5.0))
  for row in 3..=6 { expect popped_in_row(bench, row) == 16 }
  for row in [0, 9] { expect popped_in_row(bench, row) == 0 }
}

test "whole pockets hold the pin back, where the bare table doesn't" {
  var distances = List<F64>()
  for y in [0.0, 20.0] {
    var bench = Bench(:regular, 1)
    bench.choose(:pin)
    bench.hold(1, Vector { x: -7.0, y })
    bench.move(1, Vector { x: 9.0, y })
    _ = bench.advance(0.6)
    distances.push(bench.pin.at.x + 7.0)
  }

  expect distances[0] < 0.7 * distances[1]
}

// Drags the rope from one place to another, and holds it there. Returns what gave way.
fn Bench.drag_rope(edit self, from: Vector, to: Vector, seconds: F64) -> List<Break> {
  @choose(:wring)
  @hold(1, from)
  @move(1, to)
  @advance(seconds)
}

// Regular sheet 1, with the rope still held after a drag of this many pitches.
fn wrung(drag: F64, seconds: F64) -> Bench {
  var bench = Bench(:regular, 1)
  _ = bench.drag_rope(Vector { x: 1.0 }, Vector { x: 1.0, y: drag }, seconds)
  bench
}

test "a loose twist pops nothing, and a tighter one pops more, from the middle outward" {
  expect popped(wrung(2.0, 5.0)) == 0
  expect 10 < popped(wrung(3.5, 5.0)) < popped(wrung(5.0, 5.0)) < popped(wrung(7.0, 5.0))

  part_way = wrung(3.5, 5.0)
  expect every pocket in 0..grid.size() {
    part_way.sheet.has_air(pocket) or grid.centers[pocket].x.abs() < 5.0
  }
}

test "a rope unwinds when it's let go, or when another tool is taken up" {
  var bench = wrung(2.0, 1.0)
  expect bench.wring.twist > 0.3
  if each(true, false) { bench.release(1) } else { bench.choose(:finger) }
  _ = bench.advance(1.0)
  expect bench.is_still()
}

test "a drag wrings alike in any direction, and no tighter than a whole twist" {
  for (x, y) in [(3.5, 0.0), (-3.5, 0.0), (0.0, 3.5), (0.0, -3.5), (-2.1, 2.8)] {
    grip = Grip { id: 1, start: Vector { x: 1.0 }, at: Vector { x: 1.0 + x, y } }
    expect wring.wanted_by(grip).is_near(0.56, 1e-9)
  }

  expect wrung(20.0, 5.0).wring.twist == 1.0
}

test "the pockets' air holds the rope back" {
  var empty_rope = Wring {}
  for _ in 0..140 { empty_rope.turn_toward(1.0, 0.0, tick_seconds) }
  expect wrung(7.0, 0.7).wring.twist < 0.7 * empty_rope.twist
}

test "a second hand doesn't steer the pin or the rope until the first has lifted" {
  var alone = Bench(:regular, 1)
  alone.choose(each(Tool.pin, Tool.wring))
  alone.hold(1, Vector { x: -6.0 })
  alone.move(1, Vector { x: -4.0 })
  _ = alone.advance(0.1)

  var both = copy alone
  both.hold(2, Vector { x: 6.0 })
  both.move(2, Vector { x: 2.0 })
  _ = alone.advance(0.5)
  _ = both.advance(0.5)
  expect both.pin == alone.pin and both.wring == alone.wring and both.sheet == alone.sheet

  both.release(1)
  _ = alone.advance(0.5)
  _ = both.advance(0.5)
  expect both.pin.at.x > alone.pin.at.x + 1.0 or both.wring.twist > alone.wring.twist + 0.05
}

test "a tool that's let go isn't frozen part of the way up, although it's squeezing nothing" {
  var bench = Bench(:regular, 1)
  bench.choose(each(Tool.pin, Tool.wring))
  bench.hold(1, Vector { x: 20.0 })
  _ = bench.advance(0.5)
  bench.release(1)
  expect not bench.is_still()
  _ = bench.advance(0.5)
  expect bench.is_still() and bench.pin.lean == 0.0 and bench.wring.twist == 0.0
}

test "nothing presses on a sheet that nobody is touching" {
  var bench = Bench(:regular, 1)
  bench.choose(Tool.all[each(0..Tool.all.size)])
  _ = bench.tick()
  expect bench.loads.sum() == 0
}

test "the next sheet keeps the tool, and none of the hands, twist or loads of the last" {
  used = wrung(7.0, 1.2)
  expect used.landed.loads.sum() > 0 and used.last_report is not none
  next = used.with_next_sheet()
  expect next.tool == :wring and next.sheet == Roll.regular.tear_off(2)
  expect next.is_still() and next.last_report is none
}

// Three feeble pockets are past their limits at once, so the last bursts after the hands have gone.
// It's the only one with a neighbor.
test "a sheet isn't still while a load that has just landed is yet to be felt" {
  var films: List<Limit> = List.filled(grid.size(), 100_000)
  for (pocket, film) in [(0, 1_000), (40, 1_100), (80, 1_200)] { films[pocket] = film }
  var bench = with_sheet(Sheet(films, [Seam { a: 80, b: 150, strength: 300_000 }]))
  for pocket in [0, 40, 80] { bench.hold(pocket, grid.centers[pocket]) }
  expect bench.tick()?.pocket == 0 and bench.tick()?.pocket == 40
  bench.release_all()
  expect bench.tick()?.pocket == 80

  expect not bench.is_still()
  _ = bench.tick()
  expect bench.sheet.squeeze(150) > 0
}

test "a load that has landed on a pocket that's now flat doesn't keep the sheet from being still" {
  var bench =
    with_sheet(Sheet(List.filled(grid.size(), 100_000), [Seam { a: 0, b: 1, strength: 300_000 }]))

  bench.hold(1, (grid.centers[0] + grid.centers[1]) / 2.0)
  while popped(bench) < 2 { _ = bench.tick() }
  bench.release(1)
  _ = bench.advance(0.1)
  expect bench.landed.loads[1] > 0 and bench.is_still()
}

type Hand = Int where 1 <= it <= 2
type Pitches = Int where -12 <= it <= 12
type TenthsOfASecond = Int where 1 <= it <= 6

type Gesture =
  | choose(Tool)
  | hold(hand: Hand, x: Pitches, y: Pitches)
  | move(hand: Hand, x: Pitches, y: Pitches)
  | release(Hand)

// Returns what the gesture pricked.
fn Bench.make(edit self, gesture: Gesture) -> Break? {
  match gesture {
    :choose(tool) => @choose(tool)
    :hold(hand, x, y) => {
      at = Vector { x: F64(x), y: F64(y) / 2.0 }
      @hold(hand, at)
      return @prick(at)
    }
    :move(hand, x, y) => @move(hand, Vector { x: F64(x), y: F64(y) / 2.0 })
    :release(hand) => @release(hand)
  }

  none
}

test "whatever two hands do, the pops add up to the count, and the sheet comes to rest" (
  roll: Roll,
  number: SheetNumber,
  gestures: [(Gesture, TenthsOfASecond); 8],
) {
  set_time_limit(2m)
  var bench = Bench(roll, number), breaks = List<Break>()
  for (gesture, tenths) in gestures {
    if bench.make(gesture) is some(pricked) { breaks.push(pricked) }
    breaks.append(bench.advance(F64(tenths) / 10.0))

    // It could be saved and restored at any of these moments.
    restored = Bench.restored(roll, number, bench.sheet.wear())
    expect restored.sheet.chambers.fates == bench.sheet.chambers.fates
    expect restored.sheet.seams == bench.sheet.seams
  }

  bench.release_all()
  for _ in 0..100 {
    if bench.is_still() { break }
    breaks.append(bench.advance(0.1))
  }

  // It's still within ten seconds, and then stays just as it is.
  expect bench.is_still()
  at_rest = copy bench.sheet
  expect bench.advance(0.1).is_empty() and bench.sheet == at_rest and bench.is_still()

  flattened = breaks.flat_map(broken => broken.flattened)
  expect flattened.size == popped(bench) and Set.of(flattened).size == flattened.size
  for seam in bench.sheet.seams {
    fates = bench.sheet.chambers.fates
    if seam.is_open {
      expect fates[seam.a] == fates[seam.b] and fates[seam.a] != :whole
    }
  }
}

table Drag    | pitches: F64 {
  loose       | 3.5
  nearly_full | 6.5
  full        | 8.0
}

type RopeGesture = choose(Tool) | hold(Hand, Drag) | drag(Hand, Drag) | release(Hand)
type Quarters = Int where 0 <= it <= 6

// `stalls` says of each tick whether the rope was at its tightest and nothing gave way.
fn right_advice(bench: Bench, stalls: [Bool]) -> Str {
  was_stalled = any end in 200..=stalls.size {
    every tick in end - 200..end { stalls[tick] }
  }

  if was_stalled and popped(bench) < grid.size() {
    return "That's as tight as it goes. Try a fingertip on the rest."
  }

  bench.tool.advice
}

// Each of these ropes is nearly at its tightest when the gestures begin. Once it's there, nothing
// more gives way on sheet 42, something does on sheet 21, and sheet 57 goes flat.
test "whatever two hands do, the advice changes just when the rope has stalled for a second" (
  gestures: [(Quarters, RopeGesture); 5],
) {
  set_time_limit(2m)
  var bench = Bench(:regular, each(42, 21, 57)), stalls = List<Bool>()
  _ = bench.drag_rope(Vector {}, Vector { x: 8.0 }, 0.0)
  while bench.wring.twist < 0.99 { _ = bench.tick() }

  for (quarters, gesture) in gestures {
    for _ in 0..50 * quarters {
      breaks = bench.advance(tick_seconds)
      stalls.push(bench.wring.twist == 1.0 and breaks.is_empty())
      expect bench.advice() == right_advice(bench, stalls)
    }

    match gesture {
      :choose(tool) => {
        if tool != bench.tool { stalls.clear() }
        bench.choose(tool)
      }
      :hold(hand, drag) => {
        // A hand that lands beside another doesn't take the rope.
        if bench.grips.all(grip => grip.id == hand) { stalls.clear() }
        bench.hold(hand, Vector {})
        bench.move(hand, Vector { x: drag.pitches })
      }
      :drag(hand, drag) => bench.move(hand, Vector { x: drag.pitches })
      :release(hand) => bench.release(hand)
    }

    expect bench.advice() == right_advice(bench, stalls)
  }

  expect bench.with_next_sheet().advice() == bench.tool.advice
}

// These figures were taken when there was only one roll. They sum up what gave way, in what order,
// in which tick and under what load.
test "the same presses on a Regular sheet pop the same pockets as they always have" {
  var digests = List<(Int, Int)>()
  for tool in Tool.all {
    var digest = 0, count = 0
    for number in [1, 42, 999_999] {
      var bench = Bench(:regular, number)
      bench.choose(tool)
      bench.hold(1, Vector { x: -6.3, y: -1.1 })
      for tick in 0..800 {
        bench.move(1, Vector { x: -6.3 + 0.016 * F64(tick), y: -1.1 + 0.003 * F64(tick) })
        broken = bench.tick() else continue
        count += broken.flattened.size
        digest = (31 * digest + tick + 1000 * broken.pocket + broken.load) % 1_000_000_007
      }
    }

    digests.push((count, digest))
  }

  // The needle came later, and pops nothing by being held or dragged.
  expect digests == [(95, 276_857_967), (228, 968_029_472), (417, 75_006_952), (0, 0)]
}

// The lanes are along the top, the middle and the bottom, and take five seconds each.
fn three_lanes(roll: Roll, number: SheetNumber) -> Bench {
  var bench = Bench(roll, number)
  bench.choose(:pin)
  for y in [-3.0, 0.0, 3.0] {
    bench.hold(1, Vector { x: -8.4, y })
    for step in 1..=100 {
      bench.move(1, Vector { x: -8.4 + 0.168 * F64(step), y })
      _ = bench.advance(0.05)
    }

    bench.release(1)
  }

  bench
}

test "the tightest wring, and three lanes of the pin, pop three quarters of a typical sheet" {
  set_time_limit(2m)
  (roll, three_quarters) = each((Roll.fine, 270), (Roll.jumbo, 30))
  var wrung_counts = List<Int>(), rolled_counts = List<Int>()
  for number in 1..=20 {
    var bench = Bench(roll, number)
    _ = bench.drag_rope(Vector { x: -4.0 }, Vector { x: 4.0 }, 10.0)
    wrung_counts.push(popped(bench))
    rolled_counts.push(popped(three_lanes(roll, number)))
  }

  // This is the lower of the middle two.
  expect wrung_counts.sorted()[9] >= three_quarters and rolled_counts.sorted()[9] >= three_quarters
}

test "on every roll, a quick tap on a pocket's middle and a loose twist break nothing" {
  var bench = Bench(each(Roll.fine, Roll.regular, Roll.jumbo), 1)
  for at in copy bench.roll.grid.centers[..40] {
    bench.hold(1, at)
    expect bench.advance(0.1).is_empty()
    bench.release(1)
    expect bench.advance(0.1).is_empty()
  }

  expect bench.drag_rope(Vector {}, Vector { x: 2.0 }, 3.0).is_empty()
}

test "a fingertip that's held just inside a pocket's rim pops it, on every roll" (
  roll: Roll,
  number: SheetNumber,
  pick: u16,
  turn: u8,
) {
  var bench = Bench(roll, number)
  (pocket, angle) = (Int(pick) % roll.size(), tau * F64(turn) / 256.0)
  to_rim = Vector { x: angle.cos(), y: angle.sin() } * (0.999 * roll.grid.pocket_radius())
  bench.hold(1, roll.grid.centers[pocket] + to_rim)
  while bench.sheet.has_air(pocket) and bench.grips[0].seconds < 10.0 { _ = bench.tick() }
  expect not bench.sheet.has_air(pocket)
}

// The rim is where a pocket feels least, and the pockets of a chamber bear the mean of their loads.
test "a fingertip at a rim presses harder in the end than the thickest film holds" (roll: Roll) {
  sharers = each(1, 2, roll.size())
  at = roll.grid.centers[0] - Vector { x: roll.grid.pocket_radius() }
  load = finger.load_at(Grip { id: 1, start: at, at, seconds: 3600.0 }, roll.grid, 0, sharers)
  expect load / F64(sharers) > 2.0 * F64(roll.thickest_film)
}

test "a sheet that's restored gives way just as one that was only put aside does" {
  roll = each(Roll.fine, Roll.regular, Roll.jumbo)
  for number in 1..=5 {
    var left = Bench(roll, number)
    _ = left.drag_rope(Vector {}, Vector { x: 4.0 }, 2.0)

    var aside = left.made_still(:wring), restored = Bench.restored(roll, number, left.sheet.wear())
    restored.choose(:wring)
    expect restored.advance(1.0).is_empty() and aside.advance(1.0).is_empty()
    (from, to) = (Vector {}, Vector { x: 8.0 })
    expect restored.drag_rope(from, to, 4.0) == aside.drag_rope(from, to, 4.0)
    expect popped(restored) > popped(left)
  }
}

test "no sound seam is restored open, and such a sheet is whole" {
  roll = each(Roll.fine, Roll.regular, Roll.jumbo)
  whole = roll.tear_off(7)
  for index, seam in whole.seams[..95] {
    if roll.is_weak(seam) { continue }
    expect Bench.restored(roll, 7, Wear { flat: [], open: [index] }).sheet == whole
  }
}

test "only the needle pricks" (tool: Tool) {
  var bench = Bench(:regular, 1)
  bench.choose(tool)
  expect (bench.prick(grid.centers[middle]) is not none) == (tool == :needle)
  expect popped(bench) == Int(tool == :needle)
}

// These span a little more than the sheet, once the test has scaled them.
type Coordinate = Int where -90 <= it <= 90

test "on a sheet at rest, a prick flattens the nearest pocket and nothing else happens" (
  roll: Roll,
  number: SheetNumber,
  taps: [(Coordinate, Coordinate); 8],
) {
  var bench = Bench(roll, number), flat = Set<Int>()
  bench.choose(:needle)
  for (x, y) in taps {
    // This keeps clear of the edges, and of ties.
    at = Vector { x: F64(x) / 10.0 + 0.0137, y: F64(y) / 18.0 + 0.0071 }
    pockets = List.filled_by(roll.size(), pocket => pocket)
    nearest = pockets.sorted_by(pocket => roll.grid.centers[pocket].distance_to(at))[0]
    is_on_sheet = at.x.abs() < (if roll == :jumbo { 8.6 } else { 8.4 }) and at.y.abs() < 4.55
    expected: List<Int> = if is_on_sheet and flat.add(nearest) { [nearest] } else { [] }
    expect (bench.prick(at)?.flattened else []) == expected

    expect bench.is_still() and bench.advance(0.02).is_empty() and bench.is_still()
    expect bench.sheet.wear() == Wear { flat: pockets.filter(pocket => flat.has(pocket)), open: [] }
  }
}

test "a pocket that's pricked while it's still dented drops that load on its neighbors" {
  var bench = Bench(:regular, 1)
  bench.hold(1, grid.centers[middle])
  _ = bench.advance(0.2)
  bench.choose(:needle)
  held = bench.sheet.pressure(middle)
  expect held > 100_000 and bench.prick(grid.centers[middle])?.load == held
  loaded = List.filled_by(grid.size(), pocket => pocket).filter(it => bench.landed.loads[it] > 0)
  expect loaded == [54, 55, 70, 72, 86, 87] and bench.landed.loads.sum() == held
}

test "the needle pricks as soon as any rope has unwound, which is in under a second" {
  var bench = wrung(each(0.0, 3.5, 8.0), each(0.1, 3.0))
  bench.choose(:needle)
  bench.hold(1, Vector {})
  var ticks = 0
  while bench.wring.twist != 0.0 {
    expect grid.centers.all(at => bench.prick(at) is none)
    _ = bench.tick()
    ticks += 1
  }

  expect 0 < ticks < 200 and grid.centers.any(at => bench.prick(at) is not none)
}
