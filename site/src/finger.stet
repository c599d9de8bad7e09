// A fingertip, which presses harder the longer that it's held.
import ./curves { hump }
import ./grip { Grip }
import ./vector { Vector }

// The soft edge of the pad reaches just past the next pocket's middle.
const pad_radius = 1.2

const pascals_a_second = 520_000.0
const hardest_press = 900_000.0

// `sharers` is how many pockets share the air at that place. They hold up a press together, so it
// goes on growing for that many times as long, and no chamber is too large to pop.
pub fn load_at(grip: Grip, place: Vector, sharers: Int) -> F64 {
  force = min(grip.seconds * pascals_a_second, hardest_press * F64(sharers))
  force * hump(grip.at.distance_to(place), pad_radius)
}
