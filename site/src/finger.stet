// A fingertip, which presses harder the longer that it's held.
import ./curves { hump }
import ./grip { Grip }
import ./vector { Vector }

// The soft edge of the pad reaches just past the next pocket's middle.
const pad_radius = 1.2

const pascals_a_second = 520_000.0
const hardest_press = 900_000.0

pub fn load_at(grip: Grip, place: Vector) -> F64 {
  force = min(grip.seconds * pascals_a_second, hardest_press)
  force * hump(grip.at.distance_to(place), pad_radius)
}
