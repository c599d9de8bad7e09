// How near a piece of film is to giving way.
import ./air

const highest_pressure = air.pressure(air.tightest)

// The pressure that a top or a seam is holding in, in pascals.
pub type Stress = Int where 0 <= it <= highest_pressure

// The stress at which a top bursts or a seam opens. It's one that squeezed air can reach.
pub type Limit = Int where 0 < it <= highest_pressure

pub data Strain { stress: Stress = 0, limit: Limit = 1 }

pub fn Strain.is_at_limit(self) -> Bool { @stress >= @limit }

// Compares the two fractions of a limit exactly, without dividing.
pub fn Strain.is_nearer_than(self, other: Strain) -> Bool {
  @stress * other.limit > other.stress * @limit
}

// This rounds down, so that only film that's at its limit reads 100.
pub fn Strain.percent(self) -> Int {
  claim 0 <= result <= 100
  claim (result == 100) == @is_at_limit()
  claim if result < 100 { result * @limit <= 100 * @stress < (result + 1) * @limit }

  min(100, @stress * 100 / @limit)
}

// The comparison agrees with the percentages that a player sees.
pub proof fn nearer_reads_higher(a: Strain, b: Strain) {
  claim if a.percent() > b.percent() { a.is_nearer_than(b) and not b.is_nearer_than(a) }

  between = a.percent()
  if between <= b.percent() { return }

  // The higher percentage lies between the two fractions.
  prove 100 * a.stress >= between * a.limit and 100 * b.stress < between * b.limit

  // Over one denominator, the first is at or above it,
  prove 100 * a.stress * b.limit >= between * a.limit * b.limit

  // and the second is below.
  prove 100 * b.stress * a.limit < between * a.limit * b.limit
}

// The sheet's claims call `is_nearer_than`, as its code does, so this says what that has to mean.
// Under one limit a single pascal decides, and doubling a stress and its limit changes nothing.
pub proof fn nearer_is_exact(a: Strain, b: Strain, doubled: Strain) {
  claim if a.limit == b.limit { a.is_nearer_than(b) == (a.stress > b.stress) }
  claim if a.stress == b.stress and a.stress > 0 { a.is_nearer_than(b) == (a.limit < b.limit) }
  claim if doubled.stress == 2 * a.stress and doubled.limit == 2 * a.limit {
    doubled.is_nearer_than(b) == a.is_nearer_than(b)
  }
}

// Whether looking at `best` is enough to judge `other`, against its limit and against a rival.
pub spec fn stands_for(best: Strain, other: Strain, rival: Strain) -> Bool {
  (if other.is_at_limit() { best.is_at_limit() })
    and (if rival.is_nearer_than(best) { rival.is_nearer_than(other) })
    and (if not best.is_nearer_than(rival) { not other.is_nearer_than(rival) })
}

pub proof fn best_stands_for(best: Strain, other: Strain, rival: Strain) {
  require not other.is_nearer_than(best)
  claim stands_for(best, other, rival)
}

// The position of the strain that's nearest its limit, or furthest past it. The first wins a tie.
pub fn nearest(strains: [Strain]) -> Int {
  require not strains.is_empty()
  claim 0 <= result < strains.size
  claim every other in strains { not other.is_nearer_than(strains[result]) }

  var best = 0
  for i, strain in strains {
    if strain.is_nearer_than(strains[best]) { best = i }
  }

  best
}
