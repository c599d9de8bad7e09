// The sheets that have been put aside, which are one at most for each roll.
import ./bench { Bench }
import ./roll { Roll }

// The roll in play may have one too, which is out of date until that roll is put aside again.
pub type Shelf { pub readonly aside: Map<Roll, Bench> = Map() }
  claim every roll, left in @aside { left.roll == roll }

pub fn Shelf.new() -> Shelf { Shelf {} }

// Takes a sheet that was saved elsewhere, in place of its roll's.
pub fn Shelf.replace(edit self, take newer: Bench) {
  claim @aside.get(newer.roll) is some(kept) and identical(kept, newer)
  claim every other: Roll {
    other == newer.roll or identical(@aside.get(other), old @aside.get(other))
  }

  @aside[newer.roll] = newer
}

// Puts the sheet in play aside, and brings another roll's in its place.
pub fn Shelf.swap(edit self, edit in_play: Bench, roll: Roll) {
  require roll != in_play.roll
  claim in_play.roll == roll and in_play.tool == old in_play.tool and in_play.is_still()

  // No sheet is thrown away.
  claim @aside.get(old in_play.roll) is some(left) and identical(left, old in_play)
  claim every other: Roll {
    other == old in_play.roll or identical(@aside.get(other), old @aside.get(other))
  }

  // A sheet comes back as it was left, and a roll that has none starts at the number in play.
  claim if old @aside.get(roll) is some(left) {
    in_play.is_as_left(left)
  } else {
    in_play.number == old in_play.number and in_play.sheet.is_new()
  }

  wanted = (@aside.get(roll) else Bench(roll, in_play.number)).made_still(in_play.tool)
  @aside[in_play.roll] = in_play
  in_play = wanted
}
