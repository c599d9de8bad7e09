import ./sheet { Seam }
import ./strain { Limit }

const middle = grid.pocket_at(7, 4)

fn popped(bench: Bench) -> Int { bench.sheet.chambers.tally().popped }

test "a held fingertip pops the pocket under it, but a quick tap only dents it" {
  var bench = Bench(1)
  bench.hold(1, grid.centers[middle])
  expect bench.advance(0.1).is_empty() and bench.sheet.squeeze(middle) > 200
  bench.release(1)
  expect bench.advance(0.5).is_empty() and bench.is_still()

  bench.hold(1, grid.centers[middle])
  expect bench.advance(0.45).map(broken => broken.flattened) == [[middle]]
}

test "when a pocket bursts, its six neighbors take the load although the finger has gone" {
  var bench = Bench(1)
  bench.hold(1, grid.centers[middle])
  while bench.advance(tick_seconds).is_empty() {}
  bench.release(1)
  _ = bench.advance(tick_seconds)
  loaded = List.filled_by(grid.size, pocket => pocket).filter(pocket => bench.loads[pocket] > 0)
  expect loaded == [54, 55, 70, 72, 86, 87]
}

test "under every tool, a burst pocket's load is added to what the tool presses on its neighbors" {
  var bench = Bench(1)
  bench.choose(each(Tool.finger, Tool.pin, Tool.wring))
  bench.hold(1, grid.centers[middle])
  if bench.tool == :wring { bench.move(1, grid.centers[0]) }
  var broken: Break? = none
  while broken?.outcome() != :burst { broken = bench.tick() }
  burst = broken else panic("the loop ended on one")

  after_burst = copy bench.sheet
  var spared = copy bench
  spared.landed = Landed(grid.size)
  _ = bench.tick()
  _ = spared.tick()
  extra = List.filled_by(grid.size, pocket => bench.loads[pocket] - spared.loads[pocket])
  for pocket, at in grid.centers {
    is_beside = burst.flattened.any(flat => grid.centers[flat].distance_to(at) < 1.01)
    expect (extra[pocket] > 0) == (is_beside and after_burst.has_air(pocket))
  }

  // A fiftieth has faded by now, and each neighbor may lose a pascal to rounding.
  expect 0 <= burst.load * 49 / 50 - extra.sum() <= extra.count(load => load > 0)
}

test "two fingers press at once, and one can lift while the other stays" {
  var bench = Bench(1)
  bench.hold(1, grid.centers[0])
  bench.hold(2, grid.centers[middle])
  _ = bench.advance(0.1)
  bench.release(1)
  _ = bench.advance(0.5)
  expect bench.sheet.has_air(0) and not bench.sheet.has_air(middle)
}

test "the frame rate doesn't change what happens" {
  var slow = Bench(5), fast = Bench(5)
  slow.hold(1, Vector { x: 0.1, y: 0.2 })
  fast.hold(1, Vector { x: 0.1, y: 0.2 })
  for _ in 0..32 { _ = slow.advance(1.0 / 16.0 + 0.0001) }
  for _ in 0..256 { _ = fast.advance((1.0 / 16.0 + 0.0001) / 8.0) }
  expect popped(slow) > 1 and slow.sheet == fast.sheet
}

test "a fingertip alone can finish a sheet, and pops each pocket once" {
  for number in 1..=5 {
    var bench = Bench(number), flattened = List<Int>()
    for pocket, at in grid.centers {
      bench.hold(1, at)
      while bench.sheet.has_air(pocket) and bench.grips[0].seconds < 3.0 {
        for broken in bench.advance(0.05) { flattened.extend(broken.flattened) }
      }
    }

    expect flattened.sorted() == List.filled_by(grid.size, pocket => pocket)
  }
}

// Drives the pin along the middle of sheet 1 from left to right, with a hand that takes this long.
fn rolled(seconds: F64) -> Bench {
  var bench = Bench(1)
  bench.choose(:pin)
  bench.hold(1, Vector { x: -9.0 })
  for step in 1..=100 {
    bench.move(1, Vector { x: -9.0 + 0.18 * F64(step) })
    _ = bench.advance(seconds / 100.0)
  }

  _ = bench.advance(2.5)
  bench
}

fn popped_in_row(bench: Bench, row: Int) -> Int {
  bench.sheet.chambers.fates[grid.pocket_at(0, row)..grid.pocket_at(0, row + 1)].count(
    fate => fate == :popped
  )
}

test "the pin flattens the lane under it, however quickly the hand goes" {
  bench = rolled(each(0.1, 5.0))
  for row in 3..=6 { expect popped_in_row(bench, row) == 16 }
  for row in [0, 9] { expect popped_in_row(bench, row) == 0 }
}

test "whole pockets hold the pin back, where the bare table doesn't" {
  var distances = List<F64>()
  for y in [0.0, 20.0] {
    var bench = Bench(1)
    bench.choose(:pin)
    bench.hold(1, Vector { x: -7.0, y })
    bench.move(1, Vector { x: 9.0, y })
    _ = bench.advance(0.6)
    distances.push(bench.pin.at.x + 7.0)
  }

  expect distances[0] < 0.7 * distances[1]
}

fn wrung(drag: F64, seconds: F64) -> Bench {
  var bench = Bench(1)
  bench.choose(:wring)
  bench.hold(1, Vector { x: 1.0 })
  bench.move(1, Vector { x: 1.0, y: drag })
  _ = bench.advance(seconds)
  bench
}

test "a loose twist pops nothing, and a tighter one pops more, from the middle outward" {
  expect popped(wrung(2.0, 5.0)) == 0
  expect 10 < popped(wrung(3.5, 5.0)) < popped(wrung(5.0, 5.0)) < popped(wrung(7.0, 5.0))

  part_way = wrung(3.5, 5.0)
  expect every pocket in 0..grid.size {
    part_way.sheet.has_air(pocket) or grid.centers[pocket].x.abs() < 5.0
  }
}

test "a rope unwinds when it's let go, or when another tool is taken up" {
  var bench = wrung(2.0, 1.0)
  expect bench.wring.twist > 0.3
  if each(true, false) { bench.release(1) } else { bench.choose(:finger) }
  _ = bench.advance(1.0)
  expect bench.is_still()
}

// Three feeble pockets are past their limits at once, so the last bursts after the hands have gone.
// It's the only one with a neighbor.
test "a sheet isn't still while a load that has just landed is yet to be felt" {
  var films: List<Limit> = List.filled(grid.size, 100_000)
  for (pocket, film) in [(0, 1_000), (40, 1_100), (80, 1_200)] { films[pocket] = film }
  var bench = Bench { number: 1, sheet: Sheet(films, [Seam { a: 80, b: 150, strength: 300_000 }]) }
  for pocket in [0, 40, 80] { bench.hold(pocket, grid.centers[pocket]) }
  expect bench.tick()?.pocket == 0 and bench.tick()?.pocket == 40
  bench.release_all()
  expect bench.tick()?.pocket == 80

  expect not bench.is_still()
  _ = bench.tick()
  expect bench.sheet.squeeze(150) > 0
}

test "a load that has landed on a pocket that's now flat doesn't keep the sheet from being still" {
  var bench = Bench {
    number: 1,
    sheet: Sheet(List.filled(grid.size, 100_000), [Seam { a: 0, b: 1, strength: 300_000 }]),
  }

  bench.hold(1, (grid.centers[0] + grid.centers[1]) / 2.0)
  while popped(bench) < 2 { _ = bench.tick() }
  bench.release(1)
  _ = bench.advance(0.1)
  expect bench.landed.loads[1] > 0 and bench.is_still()
}

type Hand = Int where 1 <= it <= 2
type Pitches = Int where -12 <= it <= 12
type Tenths = Int where 1 <= it <= 6

type Gesture =
  | choose(Tool)
  | hold(hand: Hand, x: Pitches, y: Pitches)
  | move(hand: Hand, x: Pitches, y: Pitches)
  | release(Hand)

fn Bench.make(edit self, gesture: Gesture) {
  match gesture {
    :choose(tool) => @choose(tool)
    :hold(hand, x, y) => @hold(hand, Vector { x: F64(x), y: F64(y) / 2.0 })
    :move(hand, x, y) => @move(hand, Vector { x: F64(x), y: F64(y) / 2.0 })
    :release(hand) => @release(hand)
  }
}

test "whatever two hands do, the pops add up to the count, and the sheet comes to rest" (
  number: SheetNumber,
  gestures: [(Gesture, Tenths); 8],
) {
  set_time_limit(2m)
  var bench = Bench(number), breaks = List<Break>()
  for (gesture, tenths) in gestures {
    bench.make(gesture)
    breaks.append(bench.advance(F64(tenths) / 10.0))
  }

  bench.release_all()
  while not bench.is_still() { breaks.append(bench.advance(0.1)) }
  flattened = breaks.flat_map(broken => broken.flattened)
  expect flattened.size == popped(bench) and Set.of(flattened).size == flattened.size
  for seam in bench.sheet.seams {
    fates = bench.sheet.chambers.fates
    if seam.is_open {
      expect fates[seam.a] == fates[seam.b] and fates[seam.a] != :whole
    }
  }
}
