// Draws the film that the pockets stand on.
import browser
import ../curves { ramp }
import ../grid
import ../rope { Point }
import ../vector { Vector }

// A twisted sheet is drawn as a mesh of this many patches.
const patches_along = 56
const patches_across = 40

// Patches are painted in batches of one shade, which is quick and leaves no cracks between them.
const shade_count = 32

const light = Point { x: -0.35, y: -0.55, z: 0.76 }

const rim_color = "rgb(220 250 255 / 0.35)"

data Patch { corners: [Point; 4], is_creased: Bool }
type Batch = List<Patch>

pub fn draw(pen: CanvasRenderingContext2D, half_width: F64, twist: F64) {
  pen.line_width = 0.025
  if twist == 0.0 { return draw_flat(pen, half_width) }

  points = mesh(half_width, twist)
  (far, near) = batches_of(points)
  gathered = rope.gathered(twist)
  draw_shadow(pen, points, gathered)
  draw_batches(pen, far, gathered)
  draw_rim(pen, points)
  draw_batches(pen, near, gathered)
  draw_creases(pen, near[shade_count / 2..], ramp(twist, 0.3, 0.8))
}

fn draw_flat(pen: CanvasRenderingContext2D, half_width: F64) {
  pen.fill_style = color(1.0, 0.0)
  pen.stroke_style = rim_color
  pen.begin_path()
  pen.rect(-half_width, -grid.half_height, 2.0 * half_width, 2.0 * grid.half_height)
  pen.fill()
  pen.stroke()
}

fn mesh(half_width: F64, twist: F64) -> List<List<Point>> {
  List.filled_by(patches_across + 1, row => {
    y = grid.half_height * (2.0 * F64(row) / F64(patches_across) - 1.0)
    List.filled_by(patches_along + 1, column => {
      x = half_width * (2.0 * F64(column) / F64(patches_along) - 1.0)
      rope.drape(Vector { x, y }, twist)
    })
  })
}

// The patches that face the table and those that face up, each from the darkest shade to the
// lightest.
fn batches_of(points: [List<Point>]) -> (List<Batch>, List<Batch>) {
  var far = List.filled(shade_count, Batch()), near = List.filled(shade_count, Batch())
  for row in 0..patches_across {
    for column in 0..patches_along {
      (a, b) = (points[row][column], points[row][column + 1])
      (c, d) = (points[row + 1][column + 1], points[row + 1][column])
      patch = Patch { corners: [a, b, c, d], is_creased: row % 7 is 2 | 5 }
      facing = rope.normal(c - d + b - a, c - b + d - a)
      lit = facing.x * light.x + facing.y * light.y + facing.z * light.z
      if facing.z < 0.0 {
        far[shade_of(-0.8 * lit)].push(patch)
      } else {
        near[shade_of(lit)].push(patch)
      }
    }
  }

  (far, near)
}

fn shade_of(brightness: F64) -> Int {
  (brightness * F64(shade_count)).to_int_clamped(0, shade_count - 1)
}

// One layer is almost clear, but many layers that are bunched together are milky.
fn color(brightness: F64, gathered: F64) -> Text {
  glow = 1.0 - gathered * (1.0 - 0.06 - 0.72 * brightness.powi(3))
  "rgb({10.0 + 160.0 * glow} {62.0 + 173.0 * glow} {72.0 + 178.0 * glow} / {0.14 + 0.66 * gathered})"
}

// The shadow is the rope's outline, which runs along its top and back along its bottom.
fn draw_shadow(pen: CanvasRenderingContext2D, points: [List<Point>], gathered: F64) {
  pen.fill_style = "rgb(0 14 18 / {0.3 * gathered})"
  pen.begin_path()
  for side in [-1, 1] {
    for step in 0..=patches_along {
      column = if side < 0 { step } else { patches_along - step }
      var edge = points[0][column]
      for row in points {
        if F64(side) * (row[column].y - edge.y) > 0.0 { edge = row[column] }
      }

      pen.line_to(edge.x + 0.3 * gathered, edge.y + 0.6 * gathered)
    }
  }

  pen.fill()
}

fn draw_batches(pen: CanvasRenderingContext2D, batches: [Batch], gathered: F64) {
  for shade, patches in batches {
    pen.fill_style = color(F64(shade) / F64(shade_count - 1), gathered)
    pen.begin_path()
    for patch in patches {
      pen.move_to(patch.corners[0].x, patch.corners[0].y)
      for corner in 1..4 {
        pen.line_to(patch.corners[corner].x, patch.corners[corner].y)
      }
    }

    pen.fill()
  }
}

fn draw_rim(pen: CanvasRenderingContext2D, points: [List<Point>]) {
  pen.stroke_style = rim_color
  pen.begin_path()
  for point in points[0] { pen.line_to(point.x, point.y) }
  for row in points { pen.line_to(row[patches_along].x, row[patches_along].y) }
  for point in reverse points[patches_across] { pen.line_to(point.x, point.y) }
  for row in reverse points { pen.line_to(row[0].x, row[0].y) }
  pen.stroke()
}

// A tight rope has folds along it, which catch the light.
fn draw_creases(pen: CanvasRenderingContext2D, lit_batches: [Batch], tightness: F64) {
  pen.stroke_style = "rgb(235 255 255 / {0.4 * tightness})"
  pen.begin_path()
  for patches in lit_batches {
    for patch in patches {
      if not patch.is_creased { continue }
      pen.move_to(patch.corners[0].x, patch.corners[0].y)
      pen.line_to(patch.corners[1].x, patch.corners[1].y)
    }
  }

  pen.stroke()
}
