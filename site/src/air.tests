test "air in half the room has twice the pressure, which is one atmosphere more" {
  expect pressure(0) == 0
  expect pressure(500) == 100_000
  expect pressure(750) == 300_000
}

fn settled(start: Squeeze, load: Pascals) -> Squeeze {
  var squeeze = start
  for _ in 0..40 { squeeze = settle(squeeze, load) }
  squeeze
}

test "air gives until it holds up its load, and springs back without one" (start: Squeeze) {
  expect settled(start, 100_000) == 500
  expect settled(start, 25_000) == 200
  expect settled(start, 0) == 0
}

test "no load squeezes the air to nothing" { expect settled(0, Int.max_value()) == tightest }
