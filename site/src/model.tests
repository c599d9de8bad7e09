// Compares a sheet with a slow, plain one that's written from README.md alone. It has no chambers,
// and finds which pockets share their air by following the open seams.
import ./chambers { Fate }
import ./landing { Landed }
import ./sheet { Break, Part, Seam, Sheet }

// Two rows of a honeycomb. They have rings, so a seam can be shut inside a chamber.
const size = 6
const pairs = [(0, 1), (1, 2), (3, 4), (5, 4), (0, 3), (3, 1), (1, 4), (4, 2), (2, 5)]

data Model {
  films: List<Int>,
  seams: List<Seam>,
  squeezes: List<Int> = List.filled(size, 0),
  is_flat: List<Bool> = List.filled(size, false),
}

fn Model.reached_from(self, start: Int) -> List<Int> {
  var reached = Set.of([start])
  for _ in 0..size {
    for seam in @seams {
      if seam.is_open and (reached.has(seam.a) or reached.has(seam.b)) {
        _ = reached.add(seam.a)
        _ = reached.add(seam.b)
      }
    }
  }

  List.filled_by(size, pocket => pocket).filter(pocket => reached.has(pocket))
}

fn Model.fate(self, pocket: Int) -> Fate {
  if @is_flat[pocket] { return :popped }
  if @reached_from(pocket).size > 1 { :joined } else { :whole }
}

fn Model.pressure(self, pocket: Int) -> Int { 100_000_000 / (1000 - @squeezes[pocket]) - 100_000 }

fn Model.bear(edit self, loads: [Int]) {
  for pocket in 0..size {
    if @is_flat[pocket] { continue }
    group = @reached_from(pocket)
    load = group.sum(other => loads[other]) / group.size
    wanted = min(900, 1000 - 100_000_000.ceil_div(100_000 + load))
    @squeezes[pocket] += (wanted - @squeezes[pocket]).clamp(-25, 25)
  }
}

// Tops come first, and only a part that's further past its limit takes another's place.
fn Model.worst_part(self) -> Part? {
  tops = List.filled_by(size, pocket => (Part.top(pocket), @pressure(pocket), @films[pocket]))
  seams = List.filled_by(@seams.size, index => {
    seam = @seams[index]
    (Part.seam(index), (@pressure(seam.a) - @pressure(seam.b)).abs(), Int(seam.strength))
  })

  var worst: Part? = none, furthest = 0.0
  for (part, stress, limit) in tops + seams {
    if stress >= limit and F64(stress) / F64(limit) > furthest {
      worst = part
      furthest = F64(stress) / F64(limit)
    }
  }

  worst
}

fn Model.give_way(edit self) -> Break? {
  part = try @worst_part()
  match part {
    :top(pocket) | :pinhole(pocket) => @empty(pocket, part)
    :seam(index) => {
      (a, b) = (@seams[index].a, @seams[index].b)
      from = if @squeezes[a] > @squeezes[b] { a } else { b }
      @seams[index].is_open = true
      if @is_flat[a] or @is_flat[b] { return @empty(from, part) }
      group = @reached_from(from)
      even = group.sum(pocket => @squeezes[pocket]) / group.size
      for pocket in group { @squeezes[pocket] = even }
      Break { part, pocket: from, flattened: [], load: 0 }
    }
  }
}

fn Model.prick(edit self, pocket: Int) -> Break? {
  if @is_flat[pocket] { none } else { @empty(pocket, :pinhole(pocket)) }
}

fn Model.empty(edit self, from: Int, part: Part) -> Break {
  flattened = @reached_from(from).filter(pocket => not @is_flat[pocket])
  load = flattened.sum(pocket => @pressure(pocket))
  for pocket in flattened {
    @is_flat[pocket] = true
    @squeezes[pocket] = 0
  }

  Break { part, pocket: from, flattened, load }
}

// Deals a load out to the neighbors as evenly as whole pascals allow.
fn Model.shares(self, broken: Break) -> List<Int> {
  neighbors = List.filled_by(size, pocket => pocket).filter(pocket => {
    not @is_flat[pocket]
      and broken.flattened.any(flat => pairs.has((pocket, flat)) or pairs.has((flat, pocket)))
  })

  var shares = List.filled(size, 0), left = broken.load
  for served, pocket in neighbors {
    shares[pocket] = left.ceil_div(neighbors.size - served)
    left -= shares[pocket]
  }

  shares
}

// With so few strengths, ties are common, and so are chambers of three or more.
table Film | limit: Int {
  thin     | 100_000
  thick    | 190_000
}

table Weld | limit: Int {
  feeble   | 25_000
  weak     | 100_000
  sound    | 300_000
}

table Push | load: Int {
  lifted   | 0
  light    | 25_000
  firm     | 150_000
  crushing | 2_000_000
}

// Refusing wear that a sheet really has would mend it.
fn expect_to_be_restored(sheet: Sheet, whole: Sheet) {
  restored = whole.with_wear(sheet.wear()) else panic("real wear was refused")
  expect restored.seams == sheet.seams and restored.chambers.fates == sheet.chambers.fates
  for pocket in 0..size {
    if sheet.has_air(pocket) {
      expect restored.chambers.sharing(pocket) == sheet.chambers.sharing(pocket)
    }
  }
}

type Ticks = Int where 1 <= it <= 30
type Pocket = Int where 0 <= it < size

// Each press may end with a prick.
fn expect_to_agree(films: [Film], welds: [Weld], presses: [([Push; 6], Ticks)], pricks: [Pocket?]) {
  limits = films.map(film => film.limit)
  seams =
    List.filled_by(pairs.size, i => Seam { a: pairs[i].0, b: pairs[i].1, strength: welds[i].limit })
  whole = Sheet(List.filled_by(size, i => limits[i]), seams)
  var sheet = copy whole, model = Model { films: limits, seams }
  for turn, (pushes, ticks) in presses {
    for _ in 0..ticks {
      sheet.bear(List.filled_by(size, pocket => pushes[pocket].load))
      model.bear(pushes.map(push => push.load))
      broken = sheet.give_way()
      expect broken == model.give_way()
      expect_alike(sheet, model, broken, whole)
    }

    if pricks[turn] is some(pocket) {
      broken = sheet.prick(pocket)
      expect broken == model.prick(pocket)
      expect_alike(sheet, model, broken, whole)
    }
  }
}

fn expect_alike(sheet: Sheet, model: Model, broken: Break?, whole: Sheet) {
  expect sheet.seams == model.seams
  for pocket in 0..size {
    expect sheet.squeeze(pocket) == model.squeezes[pocket]
    expect sheet.chambers.fates[pocket] == model.fate(pocket)
  }

  if broken is some(it) {
    var landed = Landed(size)
    landed.receive(sheet, it)
    expect landed.loads == model.shares(it)
    expect_to_be_restored(sheet, whole)
  }
}

test "a sheet agrees with a plain model, whatever presses on it" (
  films: [Film; 6],
  welds: [Weld; 9],
  presses: [([Push; 6], Ticks); 6],
) {
  expect_to_agree(films, welds, presses, [none; 6])
}

test "a sheet agrees with a plain model, whatever is pricked between presses" (
  films: [Film; 6],
  welds: [Weld; 9],
  presses: [([Push; 6], Ticks); 6],
  pricks: [Pocket?; 6],
) {
  expect_to_agree(films, welds, presses, pricks)
}
