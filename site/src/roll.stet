// The endless rolls that sheets are torn from. A sheet's number is the seed of all its strengths.
import random
import ./grid { Grid }
import ./sheet { Seam, Sheet }
import ./strain { Limit }

const last_number = 999_999

pub type SheetNumber = Int where 1 <= it <= last_number

// Jumbo pockets would touch the usual ends, so that sheet is a little longer.
const jumbo_grid = Grid(8, 5, 2.0, half_width: 8.6)

// These strengths are in pascals.
pub table Roll | label: Str | grid: Grid              | thinnest_film: Limit | thickest_film: Limit {
  fine         | "Fine"     | Grid(24, 15, 2.0 / 3.0) | 70_000               | 130_000
  regular      | "Regular"  | Grid(16, 10, 1.0)       | 100_000              | 190_000
  jumbo        | "Jumbo"    | jumbo_grid              | 140_000              | 260_000
}

// A weak seam overlaps the films, so either may be the first to go. A sound one outlasts any film.
// These are percentages of the roll's thinnest film.
const weakest_seam = 55
const strongest_weak_seam = 135
const weakest_sound_seam = 240
const strongest_seam = 400

const weak_seam_chance = 0.05

// No Regular sheet has fewer by chance, so this changes none of them. A higher number would.
const fewest_weak_seams = 2

pub fn Roll.size(self) -> Size { @grid.size() }

claim Roll.fine.size() == 360 and Roll.regular.size() == 160 and Roll.jumbo.size() == 40

// How many times as strong as Regular's its film is.
pub fn Roll.strength(self) -> F64 { F64(@thinnest_film) / F64(Roll.regular.thinnest_film) }

pub fn Roll.tear_off(self, number: SheetNumber) -> Sheet {
  claim result.size() == @size() and result.is_new()

  var rng = random.new(number)
  films: List<Limit> = List.filled_by(@size(), _ => rng.between(@thinnest_film, @thickest_film))

  // A Jumbo sheet has so few seams that chance may leave them all sound.
  loop {
    seams = @grid.pairs().map(((a, b)) => Seam { a, b, strength: @seam_strength(edit rng) })
    if seams.count(seam => @is_weak(seam)) >= fewest_weak_seams { return Sheet(films, seams) }
  }
}

fn Roll.seam_strength(self, edit rng: random.Rng) -> Int {
  if rng.chance(weak_seam_chance) {
    rng.between(@pascals(weakest_seam), @pascals(strongest_weak_seam))
  } else {
    rng.between(@pascals(weakest_sound_seam), @pascals(strongest_seam))
  }
}

fn Roll.pascals(self, percent: Int) -> Int { @thinnest_film * percent / 100 }

// From 0 for the thinnest film that the roll has, to 1 for the thickest.
pub fn Roll.thickness(self, film: Limit) -> F64 {
  F64(film - @thinnest_film) / F64(@thickest_film - @thinnest_film)
}

pub fn Roll.is_weak(self, seam: Seam) -> Bool { seam.strength < @pascals(weakest_sound_seam) }

pub table next_roll(roll: Roll) -> Roll {
  :fine    => :regular
  :regular => :jumbo
  :jumbo   => :fine
}

// A roll never runs out, since the numbers start again.
pub fn next_number(number: SheetNumber) -> SheetNumber {
  claim result != number

  number % last_number + 1
}
