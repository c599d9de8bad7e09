// A sheet of pockets under load, and how it gives way. It knows which pockets share a seam, but not
// where they are, or what is pressing on them.
import json { Json }
import ./air { Pascals, Squeeze }
import ./chambers { Chambers }
import ./strain { Limit, Strain }

// The weld between two pockets that are next to each other.
pub data Seam { a: Int, b: Int, strength: Limit, is_open: Bool = false } where a != b

// What the air left by. A pinhole is a needle's, and doesn't wait for any limit.
pub type Part = top(pocket: Int) | seam(index: Int) | pinhole(pocket: Int)

// The top and the seam that are nearest their limits, in the whole sheet.
pub data WeakSpots { pocket: Int, top: Strain, seam_index: Int, seam: Strain }

pub data Break {
  part: Part,
  // The pocket that the air left.
  pocket: Int,
  // The pockets that went flat. There are none if the air only passed next door.
  flattened: List<Int>,
  // What those pockets were holding up between them.
  load: Pascals,
}

// A seam passes the air next door, or leaks it away if the pocket there has already popped.
pub type Outcome = burst | passed | leaked | pricked

pub fn Break.outcome(self) -> Outcome {
  match @part {
    :top(_) => :burst
    :seam(_) => if @flattened.is_empty() { :passed } else { :leaked }
    :pinhole(_) => :pricked
  }
}

// What has given way on a sheet: the pockets that are flat and the seams that are open, in order.
pub data Wear { flat: List<Int>, open: List<Int> }
pub Wear is Json

pub type Sheet {
  pub readonly films: List<Limit>,
  pub readonly seams: List<Seam>,
  pub readonly chambers: Chambers,
  // This is kept by chamber, so joined pockets can't have different pressures.
  squeezes: List<Squeeze>,
}
  claim @films.size == @chambers.size() and @squeezes.size == @films.size
  claim @films.size > 0 and @seams.size > 0
  claim every seam in @seams { 0 <= seam.a < @films.size and 0 <= seam.b < @films.size }
  // An open seam never holds air back.
  claim every seam in @seams {
    if seam.is_open {
      @chambers.of[seam.a] == @chambers.of[seam.b]
        or not (@chambers.has_air(seam.a) or @chambers.has_air(seam.b))
    }
  }
  claim every method { @has_only_worn(old self) }

// Nothing mends a sheet. A flat pocket stays flat, an open seam stays open, pockets that share
// their air go on sharing it, and no strength changes.
pub spec fn Sheet.has_only_worn(self, before: Sheet) -> Bool {
  @films == before.films
    and @seams.size == before.seams.size
    and (every pocket in 0..before.size() { before.has_air(pocket) or not @has_air(pocket) })
    and (every index, seam in before.seams {
      @seams[index] == seam or @seams[index] == Seam { ..seam, is_open: true }
    })
    and every a in 0..before.size() {
      every b in 0..before.size() {
        if before.share_air(a, b) { @share_air(a, b) }
      }
    }
}

pub spec fn Sheet.is_new(self) -> Bool {
  (every pocket in 0..@size() { @chambers.fates[pocket] == :whole and @squeeze(pocket) == 0 })
    and every seam in @seams { not seam.is_open }
}

pub fn Sheet.new(take films: List<Limit>, take seams: List<Seam>) -> Sheet {
  require films.size > 0 and seams.size > 0
  require seams.all(seam => 0 <= seam.a < films.size and 0 <= seam.b < films.size)
  require seams.all(seam => not seam.is_open)
  claim result.films == films and result.seams == seams
  claim result.is_new()

  size = films.size
  Sheet { films, seams, chambers: Chambers(size), squeezes: List.filled(size, 0) }
}

// It has the same films, the same pockets whole, joined and popped, and the same seams open.
pub spec fn Sheet.is_worn_like(self, other: Sheet) -> Bool {
  @films == other.films and @seams == other.seams and @chambers == other.chambers
}

pub fn Sheet.without_dents(self) -> Sheet {
  claim result.is_worn_like(self)
  claim every pocket in 0..@size() { result.squeeze(pocket) == 0 }

  Sheet { ..self, squeezes: List.filled(@size(), 0) }
}

pub fn Sheet.size(self) -> Size { @films.size }

pub fn Sheet.has_air(self, pocket: Int) -> Bool { @chambers.has_air(pocket) }

pub fn Sheet.squeeze(self, pocket: Int) -> Squeeze {
  if @has_air(pocket) { @squeezes[@chambers.of[pocket]] } else { 0 }
}

pub fn Sheet.pressure(self, pocket: Int) -> Pascals { air.pressure(@squeeze(pocket)) }

pub fn Sheet.top_strain(self, pocket: Int) -> Strain {
  claim result.stress == air.pressure(@squeeze(pocket)) and result.limit == @films[pocket]
  claim if @chambers.fates[pocket] == :popped { result.stress == 0 }

  Strain { stress: @pressure(pocket), limit: @films[pocket] }
}

// The air on each side of a seam holds it shut against the other's, so it feels the difference.
pub fn Sheet.seam_strain(self, index: Int) -> Strain {
  spec one_side = air.pressure(@squeeze(@seams[index].a))
  spec other_side = air.pressure(@squeeze(@seams[index].b))
  claim result.stress == max(one_side, other_side) - min(one_side, other_side)
  claim result.limit == @seams[index].strength

  // So a seam can't give way twice.
  claim if @seams[index].is_open { result.stress == 0 }

  seam = @seams[index]
  Strain { stress: (@pressure(seam.a) - @pressure(seam.b)).abs(), limit: seam.strength }
}

pub fn Sheet.weak_spots(self) -> WeakSpots {
  claim 0 <= result.pocket < @size() and result.top == @top_strain(result.pocket)
  claim 0 <= result.seam_index < @seams.size and result.seam == @seam_strain(result.seam_index)
  claim every pocket in 0..@size() { not @top_strain(pocket).is_nearer_than(result.top) }
  claim every index in 0..@seams.size { not @seam_strain(index).is_nearer_than(result.seam) }

  tops = List.filled_by(@size(), pocket => @top_strain(pocket))
  seams = List.filled_by(@seams.size, index => @seam_strain(index))
  (pocket, seam_index) = (strain.nearest(tops), strain.nearest(seams))
  WeakSpots { pocket, top: tops[pocket], seam_index, seam: seams[seam_index] }
}

// How many pockets share this one's air, including itself.
pub spec fn Sheet.sharers(self, pocket: Int) -> Int {
  @chambers.of.count(chamber => chamber == @chambers.of[pocket])
}

// The sum of the loads on a chamber's pockets.
spec fn load_on_chamber(of: [Int], loads: [Pascals], chamber: Int) -> Int {
  range_list(0, of.size).sum(pocket => if of[pocket] == chamber { loads[pocket] } else { 0 })
}

// However many pockets share their air, it has settled for a tick under the mean of their loads.
pub spec fn Sheet.has_borne(self, before: Sheet, loads: [Pascals]) -> Bool {
  every pocket in 0..before.size() {
    if before.has_air(pocket) {
      total = load_on_chamber(before.chambers.of, loads, before.chambers.of[pocket])
      air.settles(before.squeeze(pocket), @squeeze(pocket), total / before.sharers(pocket))
    }
  }
}

// Squeezes or eases each chamber for one tick. Joined pockets hold up their loads together.
pub fn Sheet.bear(edit self, loads: [Pascals]) {
  require loads.size == @size()
  claim identical(self, Sheet { ..old self, squeezes: @squeezes })

  // A pocket is squeezed a little at a time, and is always seen to strain before it pops.
  claim @has_borne(old self, loads)

  // Air that nothing presses on never gets tighter.
  claim if loads.all(load => load == 0) {
    every pocket in 0..@size() { @squeeze(pocket) <= old @squeeze(pocket) }
  }

  var totals: List<Pascals> = List.filled(@size(), 0)
  var counts = List.filled(@size(), 0)
  for pocket, chamber in @chambers.of {
    invariant every other in 0..@size() {
      totals[other] == load_on_chamber(@chambers.of[..pocket], loads, other)
        and counts[other] == @chambers.of[..pocket].count(each_one => each_one == other)
    }

    totals[chamber] += loads[pocket]
    counts[chamber] += 1
  }

  for chamber, count in counts {
    invariant every other in 0..@size() {
      if other < chamber and counts[other] > 0 {
        air.settles(old @squeezes[other], @squeezes[other], totals[other] / counts[other])
      } else {
        @squeezes[other] == old @squeezes[other]
      }
    }

    if count > 0 {
      @squeezes[chamber] = air.settle(@squeezes[chamber], totals[chamber] / count)
    }
  }
}

spec fn Sheet.strain_of(self, part: Part) -> Strain {
  match part {
    :top(pocket) | :pinhole(pocket) => @top_strain(pocket)
    :seam(index) => @seam_strain(index)
  }
}

spec fn Sheet.share_air(self, a: Int, b: Int) -> Bool { @chambers.of[a] == @chambers.of[b] }

spec fn Sheet.is_untouched(self, before: Sheet, pocket: Int) -> Bool {
  @chambers.fates[pocket] == before.chambers.fates[pocket]
    and @squeeze(pocket) == before.squeeze(pocket)
}

// The chambers of two pockets have become one, and nothing has happened to any other pocket. The
// two have lost as much room between them as they had before, to within a thousandth each.
spec fn Sheet.has_joined(self, before: Sheet, a: Int, b: Int) -> Bool {
  count = before.sharers(a) + before.sharers(b)
  lost_room = before.squeeze(a) * before.sharers(a) + before.squeeze(b) * before.sharers(b)
  every pocket in 0..before.size() {
    if before.share_air(pocket, a) or before.share_air(pocket, b) {
      @chambers.fates[pocket] == :joined
        and @share_air(pocket, a)
        and @squeeze(pocket) == lost_room / count
    } else {
      @is_untouched(before, pocket) and every other in 0..before.size() {
        @share_air(pocket, other) == before.share_air(pocket, other)
      }
    }
  }
}

// One pocket's chamber has gone flat, and nothing has happened to any other pocket.
pub spec fn Sheet.has_let_out(self, before: Sheet, from: Int) -> Bool {
  @chambers.of == before.chambers.of and every pocket in 0..before.size() {
    if before.share_air(pocket, from) {
      @chambers.fates[pocket] == :popped and @squeeze(pocket) == 0
    } else {
      @is_untouched(before, pocket)
    }
  }
}

// Breaks the one part that's furthest past its limit, if any has reached it. A top wins a tie.
pub fn Sheet.give_way(edit self) -> Break? {
  spec before = old self
  claim @films == before.films and @seams.size == before.seams.size

  // Something gives way exactly when something is at its limit.
  spec tops_hold = every pocket in 0..before.size() { not before.top_strain(pocket).is_at_limit() }
  spec seams_hold = every index in 0..before.seams.size {
    not before.seam_strain(index).is_at_limit()
  }

  claim (result is none) == (tops_hold and seams_hold)
  claim if result is none { identical(self, before) }

  // What gives way is at its limit, and no top or seam was nearer its own.
  claim if result is some(broken) {
    worst = before.strain_of(broken.part)
    worst.is_at_limit()
      and (every pocket in 0..@size() { not before.top_strain(pocket).is_nearer_than(worst) })
      and (every index in 0..@seams.size { not before.seam_strain(index).is_nearer_than(worst) })
  }

  // A flat pocket stays flat. The type's claims imply this, but the proof of `Bench.tick` needs it
  // said here.
  claim every pocket in 0..@size() {
    if @has_air(pocket) { before.has_air(pocket) }
  }

  // No pocket pops twice. A break lists just those that went flat now, once each.
  claim if result is some(broken) {
    every pocket: Int {
      broken.flattened.has(pocket)
        == (0 <= pocket < @size() and before.has_air(pocket) and not @has_air(pocket))
    }
  }

  claim if result is some(broken) {
    every i in 1..broken.flattened.size { broken.flattened[i - 1] < broken.flattened[i] }
  }

  claim if result is some(broken) {
    @chambers.flat_count() == before.chambers.flat_count() + broken.flattened.size
  }

  // A top that bursts goes flat. A seam that gives way is left open, and flattens nothing unless
  // the pocket on one side has already popped.
  claim if result is some(broken) {
    match broken.part {
      :top(pocket) => broken.pocket == pocket and broken.flattened.has(pocket)
      :seam(index) => {
        seam = before.seams[index]
        @seams[index].is_open
          and not seam.is_open
          and (broken.pocket == seam.a or broken.pocket == seam.b)
          and broken.flattened.is_empty() == (before.has_air(seam.a) and before.has_air(seam.b))
      }
      :pinhole(_) => false
    }
  }

  claim if result is some(broken) {
    broken.load == before.pressure(broken.pocket) * broken.flattened.size
  }

  // A top wins a tie.
  claim if result is some(broken) and broken.part is :seam(index) {
    every pocket in 0..@size() {
      before.seam_strain(index).is_nearer_than(before.top_strain(pocket))
    }
  }

  // Air goes through a seam from the side with the higher pressure.
  claim if result is some(broken) and broken.part is :seam(index) {
    seam = before.seams[index]
    before.pressure(broken.pocket) == max(before.pressure(seam.a), before.pressure(seam.b))
  }

  // No other seam opens or closes, and every seam keeps its place and its strength.
  claim if result is some(broken) {
    every index, seam in before.seams {
      @seams[index] == Seam { ..seam, is_open: seam.is_open or broken.part == :seam(index) }
    }
  }

  // Air that passes next door makes one chamber of two. Otherwise it escapes, and only the
  // pockets that shared it go flat.
  claim if result is some(broken) {
    if broken.part is :seam(index) and broken.flattened.is_empty() {
      @has_joined(before, before.seams[index].a, before.seams[index].b)
    } else {
      @has_let_out(before, broken.pocket)
    }
  }

  spots = @weak_spots()

  // The race between the nearest top and the nearest seam settles it for all the others.
  prove every pocket in 0..@size() {
    strain.stands_for(spots.top, @top_strain(pocket), spots.seam)
  } by {
    strain.best_stands_for(spots.top, @top_strain(pocket), spots.seam)
  }

  // The same goes for the seams.
  prove every index in 0..@seams.size {
    strain.stands_for(spots.seam, @seam_strain(index), spots.top)
  } by {
    strain.best_stands_for(spots.seam, @seam_strain(index), spots.top)
  }

  if spots.seam.is_nearer_than(spots.top) {
    if spots.seam.is_at_limit() { return @open_seam(spots.seam_index) }
  } else if spots.top.is_at_limit() {
    return @let_out(spots.pocket, :top(spots.pocket))
  }

  none
}

// Lets out a pocket's air, however strong its film.
pub fn Sheet.prick(edit self, pocket: Int) -> Break? {
  require 0 <= pocket < @size()
  spec before = old self
  claim (result is none) == not before.has_air(pocket)
  claim if result is none { identical(self, before) } else { @has_let_out(before, pocket) }
  claim @seams == before.seams

  // It's reported as any other pop is.
  claim if result is some(broken) {
    broken.part == :pinhole(pocket)
      and broken.pocket == pocket
      and broken.flattened == before.chambers.sharing(pocket)
      and broken.load == before.pressure(pocket) * broken.flattened.size
      and @chambers.flat_count() == before.chambers.flat_count() + broken.flattened.size
  }

  if @has_air(pocket) { @let_out(pocket, :pinhole(pocket)) } else { none }
}

// The air passes next door. If that pocket has already popped, it goes on out through the hole.
fn Sheet.open_seam(edit self, index: Int) -> Break {
  seam = @seams[index]
  (from, to) = if @pressure(seam.a) > @pressure(seam.b) {
    (seam.a, seam.b)
  } else {
    (seam.b, seam.a)
  }

  var broken = Break { part: :seam(index), pocket: from, flattened: [], load: 0 }
  if @has_air(to) { @join(from, to) } else { broken = @let_out(from, :seam(index)) }
  @seams[index].is_open = true
  broken
}

// The two chambers' air spreads evenly through both.
fn Sheet.join(edit self, a: Int, b: Int) {
  claim @has_joined(old self, a, b)

  (a_count, b_count) = (@chambers.sharing(a).size, @chambers.sharing(b).size)
  even = (@squeeze(a) * a_count + @squeeze(b) * b_count) / (a_count + b_count)
  @squeezes[@chambers.of[a]] = even
  @chambers.join(a, b)
}

fn Sheet.let_out(edit self, pocket: Int, through: Part) -> Break {
  claim @has_let_out(old self, pocket)
  claim result.pocket == pocket
    and every other in result.flattened { 0 <= other < @size() and @share_air(other, pocket) }

  flattened = @chambers.sharing(pocket)
  load = @pressure(pocket) * flattened.size
  @chambers.flatten(pocket)
  Break { part: through, pocket, flattened, load }
}

pub fn Sheet.wear(self) -> Wear {
  claim every pocket: Int {
    result.flat.count_of(pocket) == Int(0 <= pocket < @size() and not @has_air(pocket))
  }

  claim every index: Int {
    result.open.has(index) == (0 <= index < @seams.size and @seams[index].is_open)
  }

  var flat = List<Int>(), open = List<Int>()
  for pocket in 0..@size() {
    if not @has_air(pocket) { flat.push(pocket) }
  }

  for index, seam in @seams {
    if seam.is_open { open.push(index) }
  }

  Wear { flat, open }
}

// A new sheet as it would lie at rest with this wear, or none if it couldn't have got that way.
pub fn Sheet.with_wear(self, wear: Wear) -> Sheet? {
  proved require @is_new()
  claim if result is some(worn) { worn.wear() == wear and worn.has_only_worn(self) }
  claim if result is some(worn) {
    every pocket in 0..@size() { worn.squeeze(pocket) == 0 }
  }

  if wear.flat.any(pocket => not (0 <= pocket < @size())) { return none }
  if wear.open.any(index => not (0 <= index < @seams.size)) { return none }

  // Each join can only bring thinner film into a chamber. So if the seams can open in any order,
  // they can open with the strongest first.
  var worn = copy self
  for index in wear.open.sorted_by(index => -@seams[index].strength) {
    if not worn.reopen(index) { return none }
  }

  for pocket in wear.flat { _ = worn.let_out(pocket, :top(pocket)) }

  // This refuses repeats, and air that an open seam would have let out.
  at_rest = worn.without_dents()
  if at_rest.wear() == wear { at_rest } else { none }
}

// Opens a seam between two pockets with air, unless no load could. One inside a chamber feels
// nothing, and any other has to be weaker than every top on the side that the air leaves.
fn Sheet.reopen(edit self, index: Int) -> Bool {
  seam = @seams[index]
  if @chambers.of[seam.a] == @chambers.of[seam.b] { return false }
  can_go_first = [seam.a, seam.b].any(side => {
    @chambers.sharing(side).all(pocket => seam.strength < @films[pocket])
  })

  if not can_go_first { return false }
  @join(seam.a, seam.b)
  @seams[index].is_open = true
  true
}
