// Wringing, which twists the sheet about its long side.
import ./grip { Grip }
import ./vector { Vector }

// A drag of this many pitches, in any direction, wrings the sheet as tight as it goes.
pub const full_drag = 7.0

// Just taking hold of the sheet bends it a little, which shows what a drag will do.
const first_twist = 0.06

// Up to this twist the sheet is only being gathered, and nothing is squeezed.
const slack = 0.3

// A rope gets thinner as its pockets pop, so it takes this much more twist once they all have.
const slack_when_flat = 0.4

// At the middle of the rope, for each whole twist past the slack.
const stiffness = 750_000.0

// The load is half as great this many pitches from the middle of the rope.
const halving_distance = 5.5

// These are in whole twists a second.
const winding_speed = 1.3
const unwinding_speed = 2.2

// When all the pockets push back this hard between them, the rope winds at half speed.
const halving_push = 900_000.0

// `twist` goes from 0 for a flat sheet to 1 for the tightest rope.
pub data Wring { twist: F64 = 0.0 }

pub fn Wring.is_tightest(self) -> Bool { @twist == 1.0 }

pub fn wanted_by(grip: Grip) -> F64 {
  min(1.0, first_twist + grip.start.distance_to(grip.at) / full_drag)
}

// `flat_share` is the part of the sheet that has popped, from 0 to 1.
pub fn Wring.load_at(self, place: Vector, flat_share: F64) -> F64 {
  tightness = max(0.0, @twist - slack - slack_when_flat * flat_share)
  stiffness * tightness / (1.0 + (place.x / halving_distance).powi(2))
}

pub fn Wring.turn_toward(edit self, wanted: F64, push_back: F64, seconds: F64) {
  gap = (wanted - @twist).abs()
  top_speed = if wanted > @twist {
    winding_speed / (1.0 + push_back / halving_push)
  } else {
    unwinding_speed
  }

  // It slows as it arrives, but not so much that it never does.
  step = min(top_speed, 0.02 + 9.0 * gap) * seconds
  @twist = wanted.clamp(@twist - step, @twist + step)
}
