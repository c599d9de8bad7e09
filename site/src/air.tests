test "air in half the room has twice the pressure, which is one atmosphere more" {
  expect pressure(0) == 0
  expect pressure(500) == 100_000
  expect pressure(750) == 300_000
}

fn settled(start: Squeeze, load: Pascals) -> Squeeze {
  var squeeze = start
  for _ in 0..40 { squeeze = settle(squeeze, load) }
  squeeze
}

test "air gives until it holds up its load, and springs back without one" (start: Squeeze) {
  expect settled(start, 100_000) == 500
  expect settled(start, 25_000) == 200
  expect settled(start, 0) == 0
}

test "no load squeezes the air to nothing" { expect settled(0, Int.max_value()) == tightest }

test "air moves a fortieth of its room in a tick, and stops where it holds up its load" {
  expect settle(0, 100_000) == 25 and settle(490, 100_000) == 500 and settle(500, 100_000) == 500
  expect settle(900, 100_000) == 875 and settle(510, 100_000) == 500
}
