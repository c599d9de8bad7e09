// Where the pockets lie. They're in a honeycomb, numbered row by row. Lengths are in pitches, where
// a pitch is the distance from one pocket to the next, and are measured from the sheet's middle.
import ./vector { Vector }

pub const columns = 16
pub const rows = 10
pub const size = columns * rows

pub const pocket_radius = 0.45
pub const row_height = 3.0.sqrt() / 2.0

// The sheet's edges, which leave a rim of plain film.
pub const half_width = 8.4
pub const half_height = 4.55

pub fn pocket_at(column: Int, row: Int) -> Int { row * columns + column }

// Odd rows are half a pitch to the right.
pub fn center(pocket: Int) -> Vector {
  (column, row) = (pocket % columns, pocket / columns)
  Vector {
    x: F64(column) + F64(row % 2) / 2.0 - (F64(columns) - 0.5) / 2.0,
    y: (F64(row) - F64(rows - 1) / 2.0) * row_height,
  }
}

pub const centers: List<Vector> = List.filled_by(size, pocket => center(pocket))

// The middle of the pocket that's next to the one nearest a place, in a direction such as (1, 0).
// It stays put at an edge.
pub fn step(from: Vector, direction: Vector) -> Vector {
  var nearest = 0
  for pocket, at in centers {
    if at.distance_to(from) < centers[nearest].distance_to(from) { nearest = pocket }
  }

  column = (F64(nearest % columns) + direction.x).to_int_clamped(0, columns - 1)
  row = (F64(nearest / columns) + direction.y).to_int_clamped(0, rows - 1)
  centers[pocket_at(column, row)]
}

// Each two pockets that are next to each other, once.
pub fn pairs() -> List<(Int, Int)> {
  var found = List<(Int, Int)>()
  for pocket in 0..size {
    (column, row) = (pocket % columns, pocket / columns)
    below_left = column - 1 + row % 2
    for (across, down) in [(column + 1, row), (below_left, row + 1), (below_left + 1, row + 1)] {
      if 0 <= across < columns and down < rows { found.push((pocket, pocket_at(across, down))) }
    }
  }

  found
}
