// The sheet that's in play and the hands that are on it, as time passes.
import ./air { Pascals }
import ./finger
import ./grid
import ./grip { Grip }
import ./landing { Landed }
import ./roll { SheetNumber }
import ./sheet { Break, Sheet }
import ./vector { Vector }

// Time passes in ticks of one length, so a sheet behaves alike at any frame rate.
const tick_seconds = 0.005

pub type Bench {
  pub readonly number: SheetNumber,
  pub readonly sheet: Sheet,
  pub readonly grips: List<Grip> = [],
  // The load on each pocket in the last tick, from tools and from neighbors.
  pub readonly loads: List<Pascals> = List.filled(grid.size, 0),
  landed: Landed = Landed(grid.size),
  spare_seconds: F64 = 0.0,
}

pub fn Bench.new(number: SheetNumber) -> Bench { Bench { number, sheet: roll.tear_off(number) } }

pub fn Bench.hold(edit self, id: Int, at: Vector) {
  @release(id)
  @grips.push(Grip { id, start: at, at })
}

pub fn Bench.move(edit self, id: Int, to: Vector) {
  for edit grip in @grips {
    if grip.id == id { grip.at = to }
  }
}

pub fn Bench.release(edit self, id: Int) { @grips.retain(grip => grip.id != id) }

pub fn Bench.release_all(edit self) { @grips.clear() }

// Whether nothing will change until somebody touches the sheet.
pub fn Bench.is_still(self) -> Bool {
  @grips.is_empty()
    and every pocket in 0..grid.size { @loads[pocket] == 0 and @sheet.squeeze(pocket) == 0 }
}

// Lets time pass, and returns what gave way, in order.
pub fn Bench.advance(edit self, seconds: F64) -> List<Break> {
  var breaks = List<Break>()
  @spare_seconds += seconds
  while @spare_seconds >= tick_seconds {
    @spare_seconds -= tick_seconds
    if @tick() is some(broken) { breaks.push(broken) }
  }

  breaks
}

fn Bench.tick(edit self) -> Break? {
  for edit grip in @grips { grip.seconds += tick_seconds }
  @landed.fade()
  @loads = List.filled_by(grid.size, pocket => @load_on(pocket))
  @sheet.bear(@loads)
  broken = try @sheet.give_way()
  @landed.receive(@sheet, broken)
  broken
}

fn Bench.load_on(self, pocket: Int) -> Pascals {
  // The table takes whatever presses on a flat pocket.
  if not @sheet.has_air(pocket) { return 0 }
  place = grid.centers[pocket]
  pressed = @grips.sum(grip => finger.load_at(grip, place))
  pressed.to_int_clamped(low: 0) + @landed.loads[pocket]
}
