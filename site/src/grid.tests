import ./roll { Roll }

test "two pockets share a seam exactly when they're one pocket apart" (roll: Roll) {
  centers = roll.grid.centers
  var touching = List<(Int, Int)>()
  for a in 0..centers.size {
    for b in a + 1..centers.size {
      if centers[a].distance_to(centers[b]) < 1.01 * roll.grid.scale { touching.push((a, b)) }
    }
  }

  expect roll.grid.pairs() == touching
}

test "every pocket is on the sheet, which is centered, and the pockets all but fill it" (
  roll: Roll,
) {
  grid = roll.grid
  (xs, ys) = (grid.centers.map(at => at.x).sorted(), grid.centers.map(at => at.y).sorted())
  (right, bottom) = (xs[grid.size() - 1], ys[grid.size() - 1])
  expect (xs[0] + right).abs() < 1e-9 and (ys[0] + bottom).abs() < 1e-9
  expect 0.15 < grid.half_width - (right + grid.pocket_radius()) < 0.3
  expect 0.15 < half_height - (bottom + grid.pocket_radius()) < 0.3
}

test "a step goes to the next pocket, and never off the sheet" (roll: Roll) {
  grid = roll.grid
  (centers, row) = (grid.centers, grid.columns)
  expect grid.step(centers[row + 1] + Vector { x: 0.2 }, Vector { x: 1.0 }) == centers[row + 2]
  expect grid.step(centers[row + 1], Vector { y: 1.0 }) == centers[2 * row + 1]
  expect grid.step(centers[row - 1], Vector { x: 1.0 }) == centers[row - 1]
  expect grid.step(Vector { x: -50.0, y: -50.0 }, Vector { y: -1.0 }) == centers[0]
}

test "a place is on the sheet right up to its edges, and no further" {
  (roll, end) = each((Roll.fine, 8.4), (Roll.regular, 8.4), (Roll.jumbo, 8.6))
  for (x, y) in [(1.0, 1.0), (1.0, -1.0), (-1.0, 1.0), (-1.0, -1.0)] {
    expect roll.grid.covers(Vector { x: x * (end - 0.01), y: y * 4.54 })
    expect not roll.grid.covers(Vector { x: x * (end + 0.01) })
    expect not roll.grid.covers(Vector { y: y * 4.56 })
  }
}

test "in the gap between two pockets, the nearest is the one whose side it's on" (roll: Roll) {
  centers = roll.grid.centers
  for (a, b) in roll.grid.pairs() {
    expect roll.grid.nearest(centers[a] * 0.51 + centers[b] * 0.49) == a
    expect roll.grid.nearest(centers[a] * 0.49 + centers[b] * 0.51) == b
  }
}
