// The sheet that's in play and the hands that are on it, as time passes.
import ./air { Pascals }
import ./finger
import ./grid
import ./grip { Grip }
import ./landing { Landed }
import ./pin { Pin }
import ./report { Report }
import ./roll { SheetNumber }
import ./sheet { Break, Sheet }
import ./tool { Tool }
import ./vector { Vector }
import ./wring { Wring }

// Time passes in ticks of one length, so a sheet behaves alike at any frame rate.
const tick_seconds = 0.005

pub type Bench {
  pub readonly number: SheetNumber,
  pub readonly sheet: Sheet,
  pub readonly tool: Tool = :finger,
  pub readonly grips: List<Grip> = [],
  pub readonly pin: Pin = Pin {},
  pub readonly wring: Wring = Wring {},
  // The load on each pocket in the last tick, from tools and from neighbors.
  pub readonly loads: List<Pascals> = List.filled(grid.size, 0),
  pub readonly last_report: Report? = none,
  landed: Landed = Landed(grid.size),
  spare_seconds: F64 = 0.0,
}

pub fn Bench.new(number: SheetNumber) -> Bench { Bench { number, sheet: roll.tear_off(number) } }

pub fn Bench.with_next_sheet(self) -> Bench { Bench { ..Bench(roll.after(@number)), tool: @tool } }

// Changing tools lets go of the old one.
pub fn Bench.choose(edit self, tool: Tool) {
  if tool == @tool { return }
  @tool = tool
  @pin.lean = 0.0
  @release_all()
}

pub fn Bench.hold(edit self, id: Int, at: Vector) {
  @release(id)
  if @grips.is_empty() { @pin = Pin { at } }
  @grips.push(Grip { id, start: at, at })
}

pub fn Bench.move(edit self, id: Int, to: Vector) {
  for edit grip in @grips {
    if grip.id == id { grip.at = to }
  }
}

pub fn Bench.release(edit self, id: Int) { @grips.retain(grip => grip.id != id) }

pub fn Bench.release_all(edit self) { @grips.clear() }

// Whether nothing will change until somebody touches the sheet.
pub fn Bench.is_still(self) -> Bool {
  @grips.is_empty()
    and @pin.lean == 0.0
    and @wring.twist == 0.0
    and every pocket in 0..grid.size { @loads[pocket] == 0 and @sheet.squeeze(pocket) == 0 }
}

// Lets time pass, and returns what gave way, in order.
pub fn Bench.advance(edit self, seconds: F64) -> List<Break> {
  var breaks = List<Break>()
  @spare_seconds += seconds
  while @spare_seconds >= tick_seconds {
    @spare_seconds -= tick_seconds
    if @tick() is some(broken) { breaks.push(broken) }
  }

  breaks
}

fn Bench.tick(edit self) -> Break? {
  for edit grip in @grips { grip.seconds += tick_seconds }
  @move_pin()
  @turn_rope()
  @landed.fade()
  flat_share = F64(@sheet.chambers.tally().popped) / F64(grid.size)
  @loads = List.filled_by(grid.size, pocket => @load_on(pocket, flat_share))
  @sheet.bear(@loads)
  spots = @sheet.weak_spots()
  broken = try @sheet.give_way()
  @last_report = Report { broken, spots }
  @landed.receive(@sheet, broken)
  broken
}

// Any number of fingers can press, but only the first to land steers another tool.
fn Bench.grip_on(self, tool: Tool) -> Grip? {
  if @tool == tool { @grips.first() } else { none }
}

fn Bench.move_pin(edit self) {
  grip = @grip_on(:pin) else return @pin.lift(tick_seconds)
  var push_back = 0.0
  for pocket, place in grid.centers {
    push_back += @pin.contact(place) * F64(@sheet.pressure(pocket))
  }

  @pin.drive(grip.at, push_back, tick_seconds)
}

fn Bench.turn_rope(edit self) {
  wanted = @grip_on(:wring).map(grip => wring.wanted_by(grip)) else 0.0
  var push_back = 0.0
  for pocket in 0..grid.size { push_back += F64(@sheet.pressure(pocket)) }
  @wring.turn_toward(wanted, push_back, tick_seconds)
}

fn Bench.load_on(self, pocket: Int, flat_share: F64) -> Pascals {
  // The table takes whatever presses on a flat pocket.
  if not @sheet.has_air(pocket) { return 0 }
  place = grid.centers[pocket]
  pressed = match @tool {
    :finger => @grips.sum(grip => finger.load_at(grip, place))
    :pin => @pin.load_at(place)
    :wring => @wring.load_at(place, flat_share)
  }

  pressed.to_int_clamped(low: 0) + @landed.loads[pocket]
}
