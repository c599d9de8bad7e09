// The moment after something gives way, which lingers so that it can be seen.
import ./curves { ramp }
import ./grid { Grid }
import ./roll { Roll }
import ./sheet { Break, Outcome }
import ./vector { Vector }

const lifetime_seconds = 0.45

// How far a burst shakes the sheet, in pockets.
const shudder_reach = 3.0

// `age` goes from 0 to 1.
pub data Puff { pocket: Int, outcome: Outcome, age: F64 = 0.0 }

// There's one for each pocket that went flat, or else one for the pocket that passed its air on.
pub fn of(broken: Break) -> List<Puff> {
  outcome = broken.outcome()
  if outcome == :passed { return [Puff { pocket: broken.pocket, outcome }] }
  broken.flattened.map(pocket => Puff { pocket, outcome })
}

pub fn grow_older(edit puffs: List<Puff>, seconds: F64) {
  for edit puff in puffs { puff.age += seconds / lifetime_seconds }
  puffs.retain(puff => puff.age < 1.0)
}

// How far the film at a place is pushed aside by the ripples that spread from bursts.
pub fn shudder(puffs: [Puff], grid: Grid, place: Vector) -> Vector {
  var shift = Vector {}
  for puff in puffs {
    away = (place - grid.centers[puff.pocket]) / grid.scale
    distance = away.length()
    if puff.outcome != :burst or not (0.5 < distance < shudder_reach) { continue }
    wave = max(0.0, 16.0 * puff.age - 0.9 * distance + 0.9).sin()
    fading = (1.0 - puff.age).powi(2) * ramp(distance, shudder_reach, 0.0)
    shift += away * (0.07 * wave * fading / distance)
  }

  // Dozens of bursts at once mustn't carry a pocket out of its place.
  shift * grid.scale / max(1.0, shift.length() / 0.09)
}

test "a burst shakes the film near it, and then it's over" {
  grid = Roll.regular.grid
  var puffs = of(Break { part: :top(71), pocket: 71, flattened: [71, 72], load: 0 })
  expect puffs.map(puff => puff.pocket) == [71, 72]
  grow_older(edit puffs, 0.05)
  expect shudder(puffs, grid, grid.centers[70]).x < -0.01
  expect shudder(puffs, grid, grid.centers[0]) == Vector {}
  grow_older(edit puffs, 0.41)
  expect puffs.is_empty()
}

test "a prick doesn't shake the film" {
  grid = Roll.regular.grid
  var puffs = of(Break { part: :pinhole(71), pocket: 71, flattened: [71], load: 0 })
  grow_older(edit puffs, 0.05)
  expect puffs.size == 1 and shudder(puffs, grid, grid.centers[70]) == Vector {}
}
