// A rolling pin, which lies across the sheet and rolls along it.
import ./curves { hump, ramp }
import ./vector { Vector }

pub const radius = 0.5
pub const half_length = 2.3

// Pockets stand tall, so they meet the pin a little before its middle reaches them.
const reach = 1.25
const weight = 240_000.0

// In pitches a second, for a pin that nothing holds back.
const top_speed = 20.0

// When the pockets under the pin push back this hard between them, it goes at half speed.
const halving_push = 400_000.0

const lowering_seconds = 0.12

// `lean` goes from 0 for a pin that's lifted to 1 for one that has the player's weight on it.
pub data Pin { at: Vector = Vector {}, lean: F64 = 0.0 }

// How much of the pin's weight reaches a place, from 0 to 1.
pub fn Pin.contact(self, place: Vector) -> F64 {
  along_barrel = ramp((place.y - @at.y).abs(), half_length + 0.3, half_length - 0.2)
  @lean * along_barrel * hump(place.x - @at.x, reach)
}

pub fn Pin.load_at(self, place: Vector) -> F64 { weight * @contact(place) }

// The pin trails the hand, and trails further as the pockets push back.
pub fn Pin.drive(edit self, toward: Vector, push_back: F64, seconds: F64) {
  @lean = min(1.0, @lean + seconds / lowering_seconds)
  gap = toward - @at
  speed = @lean * min(top_speed, 14.0 * gap.length()) / (1.0 + push_back / halving_push)
  if speed > 0.0 { @at += gap * (speed * seconds / gap.length()) }
}

pub fn Pin.lift(edit self, seconds: F64) { @lean = max(0.0, @lean - seconds / lowering_seconds) }
