test "two pockets share a seam exactly when they're one pitch apart" {
  var touching = List<(Int, Int)>()
  for a in 0..size {
    for b in a + 1..size {
      if centers[a].distance_to(centers[b]) < 1.01 { touching.push((a, b)) }
    }
  }

  expect pairs() == touching
}

test "every pocket is on the sheet, which is centered" {
  for at in centers {
    expect at.x.abs() + pocket_radius < half_width and at.y.abs() + pocket_radius < half_height
  }

  expect (centers[0] + centers[size - 1]).length() < 1e-9
}
