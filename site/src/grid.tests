test "two pockets share a seam exactly when they're one pitch apart" {
  var touching = List<(Int, Int)>()
  for a in 0..size {
    for b in a + 1..size {
      if centers[a].distance_to(centers[b]) < 1.01 { touching.push((a, b)) }
    }
  }

  expect pairs() == touching
}

test "every pocket is on the sheet, which is centered" {
  for at in centers {
    expect at.x.abs() + pocket_radius < half_width and at.y.abs() + pocket_radius < half_height
  }

  expect (centers[0] + centers[size - 1]).length() < 1e-9
}

test "a step goes to the next pocket, and never off the sheet" {
  expect step(centers[17] + Vector { x: 0.2 }, Vector { x: 1.0 }) == centers[18]
  expect step(centers[17], Vector { y: 1.0 }) == centers[33]
  expect step(centers[15], Vector { x: 1.0 }) == centers[15]
  expect step(Vector { x: -50.0, y: -50.0 }, Vector { y: -1.0 }) == centers[0]
}
