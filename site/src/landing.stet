// Where a pocket's load goes when it pops.
import ./air { Pascals }
import ./sheet { Break, Sheet }

// The share of a landed load, in percent, that's left after a tick. The rest has passed through the
// film to the table.
const lingering = 98

// The load on each pocket that has come from its neighbors, and not from a tool.
pub type Landed { pub readonly loads: List<Pascals> }

pub fn Landed.new(size: Size) -> Landed { Landed { loads: List.filled(size, 0) } }

// The claims' own idea of a neighbor. It's kept apart from `is_neighbor`, so that one slip can't
// change both the code and its claims.
pub spec fn is_beside(sheet: Sheet, flattened: [Int], pocket: Int) -> Bool {
  sheet.chambers.fates[pocket] != :popped and any flat in flattened {
    any seam in sheet.seams {
      (seam.a, seam.b) == (pocket, flat) or (seam.a, seam.b) == (flat, pocket)
    }
  }
}

// Each neighbor has gained an even share of a break's load, none of which is lost, and no other
// pocket has gained any.
pub spec fn is_shared_out(sheet: Sheet, broken: Break, before: [Int], after: [Int]) -> Bool {
  neighbors =
    range_list(0, sheet.size()).count(pocket => is_beside(sheet, broken.flattened, pocket))
  (if neighbors > 0 { after.sum() == before.sum() + broken.load })
    and every pocket in 0..sheet.size() {
      gain = after[pocket] - before[pocket]
      if is_beside(sheet, broken.flattened, pocket) {
        broken.load / neighbors <= gain <= broken.load / neighbors + 1
      } else {
        gain == 0
      }
    }
}

// Whether a pocket still has air, and shares a seam with one that has just gone flat.
fn is_neighbor(sheet: Sheet, flattened: [Int], pocket: Int) -> Bool {
  claim result == is_beside(sheet, flattened, pocket)

  sheet.has_air(pocket) and sheet.seams.any(seam => {
    (seam.a == pocket and flattened.has(seam.b)) or (seam.b == pocket and flattened.has(seam.a))
  })
}

// Shares the load of the pockets that went flat among their neighbors. If there are none left, the
// table takes it.
pub fn Landed.receive(edit self, sheet: Sheet, broken: Break) {
  require @loads.size == sheet.size()
  claim @loads.size == old @loads.size
  claim is_shared_out(sheet, broken, old @loads, @loads)

  takers = List.filled_by(sheet.size(), pocket => is_neighbor(sheet, broken.flattened, pocket))
  count = takers.count(is_taker => is_taker)
  if count == 0 { return }

  // The first few take one pascal more, so that none is lost to rounding.
  share = broken.load / count
  var spare = broken.load % count
  for pocket, is_taker in takers {
    spec served = takers[..pocket].count(is_served => is_served)

    invariant spare == max(broken.load % count - served, 0)
    invariant @loads.sum() == (old @loads).sum() + share * served + broken.load % count - spare
    invariant every other in 0..takers.size {
      gain = @loads[other] - old @loads[other]
      if other < pocket and takers[other] { share <= gain <= share + 1 } else { gain == 0 }
    }

    if not is_taker { continue }
    extra = min(spare, 1)
    @loads[pocket] += share + extra
    spare -= extra
  }
}

// A landed load loses a fiftieth in each tick, and at least a pascal, so it always comes to an end.
pub spec fn faded(load: Int) -> Int { load - load.ceil_div(50) }

pub fn Landed.fade(edit self) {
  claim @loads.size == old @loads.size
  claim every pocket, load in old @loads { @loads[pocket] == faded(load) }

  for edit load in @loads { load = load * lingering / 100 }
}
