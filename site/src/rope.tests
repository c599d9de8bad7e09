import ./helpers { centers }

test "an untwisted sheet lies flat and face up, and doesn't jump as the twist begins" {
  for place in centers {
    expect pose(place, 0.0).at.from_above() == place
    expect pose(place, 0.0).facing.z.is_near(1.0, 1e-9)
    expect drape(place, 0.002).from_above().distance_to(place) < 0.01
  }
}

test "a wrung sheet is a thin rope, with pockets all the way round it" {
  middle = centers.filter(place => place.x.abs() < 3.0).map(place => pose(place, 1.0))
  expect middle.all(it => it.at.y.hypot(it.at.z) < 1.4)
  expect middle.all(it => it.at.y * it.facing.y + it.at.z * it.facing.z > 0.0)
  expect (middle.count(it => it.facing.z > 0.0) - middle.size / 2).abs() <= 6
}
