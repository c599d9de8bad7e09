const middle = grid.pocket_at(7, 4)

fn popped(bench: Bench) -> Int { bench.sheet.chambers.tally().popped }

test "a held fingertip pops the pocket under it, but a quick tap only dents it" {
  var bench = Bench(1)
  bench.hold(1, grid.centers[middle])
  expect bench.advance(0.1).is_empty() and bench.sheet.squeeze(middle) > 200
  bench.release(1)
  expect bench.advance(0.5).is_empty() and bench.is_still()

  bench.hold(1, grid.centers[middle])
  expect bench.advance(0.45).map(broken => broken.flattened) == [[middle]]
}

test "when a pocket bursts, its six neighbors take the load although the finger has gone" {
  var bench = Bench(1)
  bench.hold(1, grid.centers[middle])
  while bench.advance(tick_seconds).is_empty() {}
  bench.release(1)
  _ = bench.advance(tick_seconds)
  loaded = List.filled_by(grid.size, pocket => pocket).filter(pocket => bench.loads[pocket] > 0)
  expect loaded == [54, 55, 70, 72, 86, 87]
}

test "two fingers press at once, and one can lift while the other stays" {
  var bench = Bench(1)
  bench.hold(1, grid.centers[0])
  bench.hold(2, grid.centers[middle])
  _ = bench.advance(0.1)
  bench.release(1)
  _ = bench.advance(0.5)
  expect bench.sheet.has_air(0) and not bench.sheet.has_air(middle)
}

test "the frame rate doesn't change what happens" {
  var slow = Bench(5), fast = Bench(5)
  slow.hold(1, Vector { x: 0.1, y: 0.2 })
  fast.hold(1, Vector { x: 0.1, y: 0.2 })
  for _ in 0..32 { _ = slow.advance(1.0 / 16.0 + 0.0001) }
  for _ in 0..256 { _ = fast.advance((1.0 / 16.0 + 0.0001) / 8.0) }
  expect popped(slow) > 1 and slow.sheet == fast.sheet
}

test "a fingertip alone can finish a sheet, and pops each pocket once" {
  for number in 1..=5 {
    var bench = Bench(number), flattened = List<Int>()
    for pocket, at in grid.centers {
      bench.hold(1, at)
      while bench.sheet.has_air(pocket) and bench.grips[0].seconds < 3.0 {
        for broken in bench.advance(0.05) { flattened.extend(broken.flattened) }
      }
    }

    expect flattened.sorted() == List.filled_by(grid.size, pocket => pocket)
  }
}
