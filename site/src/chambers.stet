// Which pockets share their air, and what has become of each. A pocket is known by its position in
// the sheet. A chamber is one or more pockets that share their air, and has the number of one of
// them.

pub type Fate = whole | joined | popped
pub data Tally { whole: Int, joined: Int, popped: Int }

pub type Chambers { pub readonly of: List<Int>, pub readonly fates: List<Fate> }
  claim @of.size == @fates.size
  claim every chamber in @of { 0 <= chamber < @of.size }
  // Pockets that share their air are all joined or all popped.
  claim every a in 0..@of.size {
    every b in 0..@of.size {
      if a != b and @of[a] == @of[b] { @fates[a] == @fates[b] and @fates[a] != :whole }
    }
  }
  // No pocket is called joined unless it shares its air with another.
  claim every a in 0..@of.size {
    if @fates[a] == :joined {
      any b in 0..@of.size { a != b and @of[a] == @of[b] }
    }
  }

pub fn Chambers.new(size: Size) -> Chambers {
  claim result.fates.size == size
  claim every fate in result.fates { fate == :whole }

  Chambers { of: List.filled_by(size, pocket => pocket), fates: List.filled(size, Fate.whole) }
}

pub fn Chambers.size(self) -> Size { @of.size }

pub fn Chambers.has_air(self, pocket: Int) -> Bool { @fates[pocket] != :popped }

pub spec fn Chambers.flat_count(self) -> Int { @fates.count(fate => fate == :popped) }

// The pockets that share this one's air, including itself.
pub fn Chambers.sharing(self, pocket: Int) -> List<Int> {
  require 0 <= pocket < @size()
  claim every other: Int {
    result.has(other) == (0 <= other < @size() and @of[other] == @of[pocket])
  }

  claim every i in 1..result.size { result[i - 1] < result[i] }
  claim result.size == @of.count(chamber => chamber == @of[pocket])

  var found = List<Int>()
  for other in 0..@size() {
    if @of[other] == @of[pocket] { found.push(other) }
  }

  found
}

// How many pockets share this one's air, including itself.
pub fn Chambers.sharers(self, pocket: Int) -> Int {
  require 0 <= pocket < @size()
  claim result == @of.count(chamber => chamber == @of[pocket])

  // This is asked of every pocket in every tick, and few of them are joined.
  if @fates[pocket] == :whole { 1 } else { @sharing(pocket).size }
}

pub fn Chambers.tally(self) -> Tally {
  claim result.whole + result.joined + result.popped == @size()
  claim result.whole == @fates.count(fate => fate == :whole)
  claim result.joined == @fates.count(fate => fate == :joined)
  claim result.popped == @fates.count(fate => fate == :popped)

  var tally = Tally { whole: 0, joined: 0, popped: 0 }
  for fate in @fates {
    match fate {
      :whole => tally.whole += 1
      :joined => tally.joined += 1
      :popped => tally.popped += 1
    }
  }

  tally
}

// Makes one chamber of two that both have air. It keeps the number of the first.
pub fn Chambers.join(edit self, a: Int, b: Int) {
  require 0 <= a < @size() and 0 <= b < @size()
  require @has_air(a) and @has_air(b) and @of[a] != @of[b]
  claim @size() == old @size() and @flat_count() == old @flat_count()
  claim every pocket in 0..@size() {
    if old @of[pocket] == old @of[a] or old @of[pocket] == old @of[b] {
      @of[pocket] == old @of[a] and @fates[pocket] == :joined
    } else {
      @of[pocket] == old @of[pocket] and @fates[pocket] == old @fates[pocket]
    }
  }

  (kept, lost) = (@of[a], @of[b])
  for pocket in 0..@size() {
    if @of[pocket] == lost { @of[pocket] = kept }
    if @of[pocket] == kept { @fates[pocket] = :joined }
  }
}

// Lets the air out of a pocket, and so out of all that are joined to it.
pub fn Chambers.flatten(edit self, pocket: Int) {
  require 0 <= pocket < @size()
  claim @of == old @of
  claim if old @has_air(pocket) {
    @flat_count() == old @flat_count() + @of.count(chamber => chamber == @of[pocket])
  }

  claim every other in 0..@size() {
    @fates[other] == (if @of[other] == @of[pocket] { Fate.popped } else { old @fates[other] })
  }

  for other in 0..@of.size {
    if @of[other] == @of[pocket] { @fates[other] = :popped }
  }
}
