// The endless roll that sheets are torn from. A sheet's number is the seed of all its strengths.
import random
import ./grid
import ./sheet { Seam, Sheet }
import ./strain { Limit }

const last_number = 999_999

pub type SheetNumber = Int where 1 <= it <= last_number

// These strengths are in pascals.
const thinnest_film = 100_000
const thickest_film = 190_000

// A weak seam overlaps the films, so either may be the first to go. A sound one outlasts any film.
const weakest_seam = 55_000
const strongest_weak_seam = 135_000
const weakest_sound_seam = 240_000
const strongest_seam = 400_000
const weak_seam_chance = 0.05

pub fn tear_off(number: SheetNumber) -> Sheet {
  claim result.size() == grid.size and result.is_new()

  var rng = random.new(number)
  films: List<Limit> = List.filled_by(grid.size, _ => rng.between(thinnest_film, thickest_film))
  seams = grid.pairs().map(((a, b)) => Seam { a, b, strength: seam_strength(edit rng) })
  Sheet(films, seams)
}

fn seam_strength(edit rng: random.Rng) -> Int {
  if rng.chance(weak_seam_chance) {
    rng.between(weakest_seam, strongest_weak_seam)
  } else {
    rng.between(weakest_sound_seam, strongest_seam)
  }
}

// From 0 for the thinnest film that the roll has, to 1 for the thickest.
pub fn thickness(film: Limit) -> F64 {
  F64(film - thinnest_film) / F64(thickest_film - thinnest_film)
}

pub fn is_weak(seam: Seam) -> Bool { seam.strength < weakest_sound_seam }

// The roll never runs out, since the numbers start again.
pub fn after(number: SheetNumber) -> SheetNumber {
  claim result != number

  number % last_number + 1
}
