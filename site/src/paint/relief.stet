// The shapes that a pocket's film takes, as heights above the sheet. Lengths here are in pocket
// radii, from the pocket's middle.
import math { tau }
import random
import ../curves { ramp }
import ../vector { Vector }

pub type Shape = slack | taut | pressed | flat

// A straight fold across the film.
data Crease { across: Vector, offset: F64, depth: F64 }

// A ripple round the pocket's shoulder.
data Pleat { count: F64, phase: F64 }

// The wrinkles that make one pocket look unlike the next.
pub type Wrinkles { creases: List<Crease>, pleats: List<Pleat> }

pub fn Wrinkles.new(seed: Int) -> Wrinkles {
  var rng = random.new(seed)
  creases = List.filled_by(18, i => {
    angle = rng.float() * tau
    Crease {
      across: Vector { x: angle.cos(), y: angle.sin() },
      offset: rng.float() * 0.8,
      depth: (0.5 + rng.float()) * (if i % 2 == 0 { 1.0 } else { -1.0 }),
    }
  })

  pleats = List.filled_by(3, i => {
    Pleat { count: F64(5 + 6 * i + rng.below(4)), phase: rng.float() * tau }
  })

  Wrinkles { creases, pleats }
}

fn Wrinkles.crumple(self, at: Vector) -> F64 {
  // Bending the plane a little keeps the folds from looking ruled.
  x = at.x + 0.07 * (4.0 * at.y).sin()
  y = at.y + 0.07 * (5.0 * at.x).sin()
  @creases.sum(crease => {
    distance = (x * crease.across.x + y * crease.across.y - crease.offset).abs()
    crease.depth * max(0.0, 0.22 - distance)
  })
}

fn Wrinkles.pleat(self, at: Vector) -> F64 {
  angle = at.y.atan2(at.x)
  @pleats.sum(pleat => (pleat.count * angle + pleat.phase).sin()) * ramp(at.length(), 0.6, 0.95)
}

pub fn height(shape: Shape, wrinkles: Wrinkles, at: Vector) -> F64 {
  radius = at.length()
  if radius >= 1.0 { return 0.0 }
  inside = ramp(radius, 1.0, 0.86)
  match shape {
    :slack =>
      dome(radius, 2.7) * 0.7 + inside * (0.011 * wrinkles.pleat(at) + 0.1 * wrinkles.crumple(at))
    :taut => dome(radius, 2.2) * 0.85
    :pressed => dome(radius, 9.0) * 0.3 + inside * 0.003 * wrinkles.pleat(at)
    :flat => dome(radius, 14.0) * 0.035
      + inside * (0.21 * wrinkles.crumple(at) + 0.007 * wrinkles.pleat(at))
  }
}

// A dome of height 1, which is a hemisphere at a squareness of 2 and more like a drum above that.
fn dome(radius: F64, squareness: F64) -> F64 { (1.0 - radius.pow(squareness)).sqrt() }
