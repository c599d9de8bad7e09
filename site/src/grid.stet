// Where the pockets lie. They're in a honeycomb, numbered row by row. Lengths are in pitches, where
// a pitch is the distance from one Regular pocket to the next, whatever roll is in play. They're
// measured from the sheet's middle.
import ./vector { Vector }

pub const regular_radius = 0.45

const row_height = 3.0.sqrt() / 2.0

// The sheet's edges, which leave a rim of plain film. Every roll is the same height, but a grid may
// have a width of its own.
pub const usual_half_width = 8.4
pub const half_height = 4.55

// `scale` is how many times as wide as a Regular one each pocket is.
pub type Grid {
  pub readonly columns: Size,
  pub readonly rows: Size,
  pub readonly scale: F64,
  pub readonly half_width: F64,
  pub readonly centers: List<Vector>,
}

// Odd rows are half a pocket to the right.
pub fn Grid.new(columns: Size, rows: Size, scale: F64, half_width: F64 = usual_half_width) -> Grid {
  centers = List.filled_by(columns * rows, pocket => {
    (column, row) = (pocket % columns, pocket / columns)
    Vector {
      x: F64(column) + F64(row % 2) / 2.0 - (F64(columns) - 0.5) / 2.0,
      y: (F64(row) - F64(rows - 1) / 2.0) * row_height,
    } * scale
  })

  Grid { columns, rows, scale, half_width, centers }
}

pub fn Grid.size(self) -> Size { @centers.size }

pub fn Grid.pocket_radius(self) -> F64 { regular_radius * @scale }

pub fn Grid.pocket_at(self, column: Int, row: Int) -> Int { row * @columns + column }

// Whether a place is on the sheet, which takes in the gaps and the rim.
pub fn Grid.covers(self, place: Vector) -> Bool {
  place.x.abs() <= @half_width and place.y.abs() <= half_height
}

// The pocket whose middle is nearest a place. The first wins a tie.
pub fn Grid.nearest(self, place: Vector) -> Int {
  claim every at in @centers {
    not (at.distance_to(place) < @centers[result].distance_to(place))
  }

  var nearest = 0
  for pocket, at in @centers {
    if at.distance_to(place) < @centers[nearest].distance_to(place) { nearest = pocket }
  }

  nearest
}

// The middle of the pocket that's next to the one nearest a place, in a direction such as (1, 0).
// It stays put at an edge.
pub fn Grid.step(self, from: Vector, direction: Vector) -> Vector {
  nearest = @nearest(from)
  column = (F64(nearest % @columns) + direction.x).to_int_clamped(0, @columns - 1)
  row = (F64(nearest / @columns) + direction.y).to_int_clamped(0, @rows - 1)
  @centers[@pocket_at(column, row)]
}

// Each two pockets that are next to each other, once.
pub fn Grid.pairs(self) -> List<(Int, Int)> {
  var found = List<(Int, Int)>()
  for pocket in 0..@size() {
    (column, row) = (pocket % @columns, pocket / @columns)
    below_left = column - 1 + row % 2
    for (across, down) in [(column + 1, row), (below_left, row + 1), (below_left + 1, row + 1)] {
      if 0 <= across < @columns and down < @rows { found.push((pocket, @pocket_at(across, down))) }
    }
  }

  found
}
