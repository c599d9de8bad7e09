// The sounds of the sheet, which are made from noise and sine waves.
import math { tau }
import random
import ./camera { Camera }
import ./grid
import ./roll { Roll }
import ./sheet { Break, Outcome }

pub const sample_rate = 44_100.0

// A sound to play. `speed` sets its pitch, and `pan` goes from -1 on the left to 1 on the right.
pub data Note { outcome: Outcome, variant: Int, speed: F64, volume: F64, pan: F64 }

pub const variant_count = 5

// A crack is a light tick when it's played quickly and softly, and a deep bang when it's played
// slowly and loudly.
table speed_and_volume(roll: Roll) -> (F64, F64) {
  :fine    => (2.0, 0.3)
  :regular => (1.0, 0.6)
  :jumbo   => (0.45, 0.95)
}

// A harder pocket cracks higher and louder, and joined ones make a deeper thump.
pub fn note_for(broken: Break, roll: Roll, camera: Camera) -> Note {
  count = F64(max(1, broken.flattened.size))
  usual_film = F64(roll.thinnest_film + roll.thickest_film) / 2.0
  hardness = if broken.outcome() == :burst { F64(broken.load) / count / usual_film } else { 1.0 }
  (speed, volume) = speed_and_volume(roll)
  Note {
    outcome: broken.outcome(),
    variant: broken.pocket % variant_count,
    speed: speed * hardness.pow(0.7) / count.sqrt(),
    volume: min(1.0, volume * hardness * count.sqrt()),
    // This goes by the usual width, so a place on the screen is heard alike on every roll.
    pan: 0.7 * camera.turn(roll.grid.centers[broken.pocket]).x / grid.usual_half_width,
  }
}

pub fn samples(outcome: Outcome, variant: Int) -> List<F32> {
  var rng = random.new(variant), rumble = 0.0
  tuning = 0.85 + 0.3 * rng.float()
  count = (seconds_of(outcome) * sample_rate).to_int_clamped(low: 1)
  List.filled_by(count, i => {
    time = F64(i) / sample_rate
    noise = 2.0 * rng.float() - 1.0
    rumble += 0.25 * (noise - rumble)
    level = match outcome {
      :burst | :pricked => crack(time, tuning, noise, rumble)
      :passed => squeak(time, tuning, rumble)
      :leaked => sigh(time, noise, rumble)
    }

    // Every sound fades right out, so that none ends in a click.
    F32(level.tanh() * (1.0 - F64(i) / F64(count)))
  })
}

table seconds_of(outcome: Outcome) -> F64 {
  :burst or :pricked => 0.12
  :passed            => 0.14
  :leaked            => 0.3
}

fn decay(time: F64, seconds: F64) -> F64 { (-time / seconds).exp() }

// The film rips, the pocket rings as it empties, and the table and the room answer.
fn crack(time: F64, tuning: F64, noise: F64, rumble: F64) -> F64 {
  rip = 1.8 * noise * decay(time, 0.0022)
  ring = 0.9 * (tau * tuning * (1050.0 * time + 2.5 * (1.0 - decay(time, 0.003)))).sin()
    * decay(time, 0.006)
  thump = 0.45 * (tau * tuning * 230.0 * time).sin() * decay(time, 0.013)
  rip + ring + thump + 0.35 * rumble * decay(time, 0.03)
}

// Film sticks and slips as it peels, at a rising pitch.
fn squeak(time: F64, tuning: F64, rumble: F64) -> F64 {
  phase = tau * tuning * (520.0 * time + 2600.0 * time * time)
  stutter = 0.7 + 0.3 * (tau * 70.0 * time).sin()
  (1.0 - decay(time, 0.01)) * (0.26 * stutter * (phase + 0.8 * phase.sin()).sin() + 0.15 * rumble)
}

fn sigh(time: F64, noise: F64, rumble: F64) -> F64 {
  (1.0 - decay(time, 0.012)) * decay(time, 0.11) * (0.55 * rumble + 0.1 * noise)
}
