// A fingertip, which presses harder the longer that it's held.
import ./curves { hump }
import ./grid { Grid, regular_radius }
import ./grip { Grip }

// The soft edge of the pad reaches just past the next Regular pocket's middle.
const pad_radius = 1.2

const pascals_a_second = 520_000.0
const hardest_press = 900_000.0

// `sharers` is how many pockets share the air in that pocket. They hold up a press together, so it
// goes on growing for that many times as long, and no chamber is too large to pop.
pub fn load_at(grip: Grip, grid: Grid, pocket: Int, sharers: Int) -> F64 {
  force = min(grip.seconds * pascals_a_second, hardest_press * F64(sharers))

  // A pocket that's wider than the fingertip feels it at its rim as much as a Regular one does.
  extra_radius = max(0.0, grid.pocket_radius() - regular_radius)
  force * hump(max(0.0, grip.at.distance_to(grid.centers[pocket]) - extra_radius), pad_radius)
}
