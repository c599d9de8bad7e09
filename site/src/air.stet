// The air in a pocket, which follows Boyle's law. Everything is a whole number, so that a sheet
// behaves the same in every browser.

// The pressure of the room, in pascals.
const atmosphere = 100_000

// How much of its room the air has lost, in thousandths.
pub type Squeeze = Int where 0 <= it <= tightest
pub const tightest = 900

// A pressure above the room's, in pascals. A load is given as the pressure that would hold it up.
pub type Pascals = Int where it >= 0

// Air takes time to move, so a squeeze changes by no more than this in one tick.
const largest_step = 25

// How hard the air pushes back.
pub fn pressure(squeeze: Squeeze) -> Pascals {
  claim (result == 0) == (squeeze == 0)

  // Pressure times room stays as it was at rest, to within a pascal.
  spec room = 1000 - squeeze
  claim (atmosphere + result) * room <= atmosphere * 1000 < (atmosphere + result + 1) * room

  atmosphere * squeeze / (1000 - squeeze)
}

pub proof fn pushes_back_harder(looser: Squeeze, tighter: Squeeze) {
  claim if looser < tighter { pressure(looser) < pressure(tighter) }

  // It's stiffer than a spring, which would only push back twice as hard.
  claim if tighter == 2 * looser { pressure(tighter) >= 2 * pressure(looser) }
}

// The squeeze at which the air holds up a load.
fn balance(load: Pascals) -> Squeeze {
  claim pressure(result) <= load
  claim result == tightest or load <= pressure(result + 1)

  held = min(load, pressure(tightest))
  1000 * held / (atmosphere + held)
}

// In a tick, air moves toward the squeeze at which it holds up its load, and never past it. It goes
// a fortieth of its room, unless it gets there sooner.
pub spec fn settles(from: Squeeze, to: Squeeze, load: Int) -> Bool {
  is_too_tight = pressure(to) > load
  is_too_loose = to < tightest and pressure(to + 1) < load
  40 * (to - from).abs() <= 1000
    and (if is_too_tight { 40 * (from - to) == 1000 })
    and (if is_too_loose { 40 * (to - from) == 1000 })
}

// The squeeze after one more tick under a load.
pub fn settle(squeeze: Squeeze, load: Pascals) -> Squeeze {
  claim settles(squeeze, result, load)

  balance(load).clamp(squeeze - largest_step, squeeze + largest_step)
}
