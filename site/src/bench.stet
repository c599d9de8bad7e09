// The sheet that's in play and the hands that are on it, as time passes.
import ./air { Pascals }
import ./chambers { Chambers }
import ./finger
import ./grip { Grip }
import ./landing { Landed }
import ./pin { Pin }
import ./report { Report }
import ./roll { Roll, SheetNumber }
import ./sheet { Break, Sheet, Wear }
import ./tool { Tool }
import ./vector { Vector }
import ./wring { Wring }

// Time passes in ticks of one length, so a sheet behaves alike at any frame rate.
const tick_seconds = 0.005

// A rope is spent once it has stalled for this long, which is a second.
const ticks_until_spent = 200

pub type Bench {
  pub readonly roll: Roll,
  pub readonly number: SheetNumber,
  pub readonly sheet: Sheet,
  pub readonly tool: Tool = :finger,
  pub readonly grips: List<Grip> = [],
  pub readonly pin: Pin = Pin {},
  pub readonly wring: Wring = Wring {},
  // The load on each pocket in the last tick, from tools and from neighbors.
  pub readonly loads: List<Pascals>,
  pub readonly last_report: Report? = none,
  landed: Landed,
  spare_seconds: F64 = 0.0,
  // How many ticks in a row have had the rope at its tightest, and nothing giving way.
  stalled_ticks: Int = 0,
  // Each pocket that has been reported as going flat, since this sheet was new.
  reported: ProofOnly<List<Int>> = proof_only([]),
}
  claim @sheet.size() == @roll.size()
  claim @loads.size == @sheet.size() and @landed.loads.size == @sheet.size()
  claim @stalled_ticks == 0 or @tool == :wring
  // Over a whole play, each flat pocket has been reported once, and no other at all.
  claim every pocket: Int {
    @reported.count_of(pocket) == Int(0 <= pocket < @sheet.size() and not @sheet.has_air(pocket))
  }
  claim every method {
    @roll == old @roll and @number == old @number and @sheet.has_only_worn(old @sheet)
  }
  // Only a prick or the passing of time changes the sheet, so no pop goes unreported.
  claim every method except [prick, advance, tick] {
    identical(@sheet, old @sheet) and identical(@landed, old @landed) and @reported == old @reported
  }

pub fn Bench.new(roll: Roll, number: SheetNumber) -> Bench {
  claim result.roll == roll and result.number == number and result.sheet.is_new()

  sheet = roll.tear_off(number)
  Bench { roll, number, sheet, loads: List.filled(roll.size(), 0), landed: Landed(roll.size()) }
}

// A sheet from an earlier visit, whose flat pockets were reported then. It's whole if no sheet
// could have had that wear.
pub fn Bench.restored(roll: Roll, number: SheetNumber, wear: Wear) -> Bench {
  claim result.roll == roll and result.number == number and result.is_still()
  claim result.sheet.wear() == wear or result.sheet.is_new()
  claim result.sheet.has_only_worn(roll.tear_off(number))

  whole = Bench(roll, number)
  sheet = whole.sheet.with_wear(wear) else return whole
  Bench { ..whole, sheet, reported: proof_only(wear.flat) }
}

pub fn Bench.with_next_sheet(self) -> Bench {
  claim result.number != @number and result.sheet.is_new() and result.tool == @tool
  claim result.roll == @roll

  Bench { ..Bench(@roll, roll.next_number(@number)), tool: @tool }
}

// It's the same sheet, and no more or less of it has given way or been counted.
pub spec fn Bench.is_as_left(self, left: Bench) -> Bool {
  @roll == left.roll
    and @number == left.number
    and @sheet.is_worn_like(left.sheet)
    and @reported == left.reported
}

// The same sheet with no hand on it, and no dent, twist or load.
pub fn Bench.made_still(self, tool: Tool) -> Bench {
  claim result.is_as_left(self) and result.is_still() and result.tool == tool

  Bench {
    roll: @roll,
    number: @number,
    sheet: @sheet.without_dents(),
    tool,
    loads: List.filled(@sheet.size(), 0),
    landed: Landed(@sheet.size()),
    reported: @reported,
  }
}

// Changing tools lets go of the old one.
pub fn Bench.choose(edit self, tool: Tool) {
  if tool == @tool { return }
  @tool = tool
  @pin.lean = 0.0
  @stalled_ticks = 0
  @release_all()
}

pub fn Bench.hold(edit self, id: Int, at: Vector) {
  @release(id)
  if @grips.is_empty() {
    @pin = Pin { at }
    @stalled_ticks = 0
  }

  @grips.push(Grip { id, start: at, at })
}

// Brings the needle down on a place, if that's the tool in hand and the sheet lies flat. It doesn't
// wait for a tick, which a quick tap could fall between.
pub fn Bench.prick(edit self, at: Vector) -> Break? {
  spec pocket = (old @roll).grid.nearest(at)
  claim (result is not none)
    == (@tool == :needle
      and @wring.twist == 0.0
      and @roll.grid.covers(at)
      and old @sheet.has_air(pocket))
  claim if result is none { identical(self, old self) }

  // A twisted sheet's pockets aren't where the grid has them, so none is pricked unseen.
  claim if old @wring.twist != 0.0 { identical(@sheet, old @sheet) }

  // Just that pocket's air goes, and it's reported and counted as any pop is.
  claim if result is some(broken) {
    broken.part == :pinhole(pocket)
      and @sheet.has_let_out(old @sheet, pocket)
      and @sheet.seams == old @sheet.seams
      and @reported == old @reported + broken.flattened
      and @sheet.chambers.flat_count() == old @sheet.chambers.flat_count() + broken.flattened.size
      and @last_report?.broken == broken
  }

  // It lands only the load that it already held, which is none on a still sheet.
  claim if result is some(broken) {
    landing.is_shared_out(@sheet, broken, old @landed.loads, @landed.loads)
  }

  claim if (old self).has_no_dent_or_landed_load() { @has_no_dent_or_landed_load() }

  if @tool != :needle or @wring.twist != 0.0 or not @roll.grid.covers(at) { return none }
  spots = @sheet.weak_spots()
  broken = try @sheet.prick(@roll.grid.nearest(at))
  record(Report { broken, spots }, @sheet, edit @reported, edit @last_report, edit @landed)
  broken
}

pub fn Bench.move(edit self, id: Int, to: Vector) {
  for edit grip in @grips {
    if grip.id == id { grip.at = to }
  }
}

pub fn Bench.release(edit self, id: Int) { @grips.retain(grip => grip.id != id) }

pub fn Bench.release_all(edit self) { @grips.clear() }

// A flat pocket doesn't count, and unlike a still sheet, this one may have a hand on it.
spec fn Bench.has_no_dent_or_landed_load(self) -> Bool {
  every pocket in 0..@sheet.size() {
    if @sheet.has_air(pocket) { @sheet.squeeze(pocket) == 0 and @landed.loads[pocket] == 0 }
  }
}

// Whether nothing will change until somebody touches the sheet.
pub fn Bench.is_still(self) -> Bool {
  // The page stops the clock for a still sheet, so that mustn't freeze a hand, a dent or a load.
  claim if result {
    @grips.is_empty() and every pocket in 0..@sheet.size() {
      if @sheet.has_air(pocket) { @sheet.pressure(pocket) == 0 and @landed.loads[pocket] == 0 }
    }
  }

  // A flat sheet waits for this before it's replaced, so only a hand or a tool may keep it waiting.
  spec is_put_down = @grips.is_empty() and @pin.lean == 0.0 and @wring.twist == 0.0
  spec is_flat = every pocket in 0..@sheet.size() {
    not @sheet.has_air(pocket) and @loads[pocket] == 0
  }

  claim if is_flat { result == is_put_down }

  // Nothing else keeps the clock running.
  spec is_unloaded = every pocket in 0..@sheet.size() {
    @sheet.squeeze(pocket) == 0 and @loads[pocket] == 0 and @landed.loads[pocket] == 0
  }

  claim if is_put_down and is_unloaded { result }

  @grips.is_empty()
    and @pin.lean == 0.0
    and @wring.twist == 0.0
    and every pocket in 0..@sheet.size() { @is_pocket_unloaded(pocket) }
}

// A load that landed in the last tick isn't felt until the next.
fn Bench.is_pocket_unloaded(self, pocket: Int) -> Bool {
  is_load_coming = @sheet.has_air(pocket) and @landed.loads[pocket] > 0
  @loads[pocket] == 0 and @sheet.squeeze(pocket) == 0 and not is_load_coming
}

// Whether it's time for a new sheet. Joined pockets hold air, so they have to be flat too.
pub fn Bench.is_used_up(self) -> Bool {
  claim result == (@is_still() and every fate in @sheet.chambers.fates { fate == :popped })

  @is_still() and @sheet.chambers.tally().popped == @sheet.size()
}

pub fn Bench.advice(self) -> Str {
  // Nobody is sent to the fingertip from another tool than the rope, or with nothing left to pop.
  claim result == @tool.advice
    or (@tool == :wring and any fate in @sheet.chambers.fates { fate != :popped })

  if @is_rope_spent() and @sheet.chambers.tally().popped < @sheet.size() {
    return "That's as tight as it goes. Try a fingertip on the rest."
  }

  @tool.advice
}

fn Bench.is_rope_spent(self) -> Bool { @stalled_ticks >= ticks_until_spent }

// Lets time pass, and returns what gave way, in order.
pub fn Bench.advance(edit self, seconds: F64) -> List<Break> {
  claim @reported == old @reported + result.flat_map(broken => broken.flattened)

  // The page adds this sum to its running total.
  claim @sheet.chambers.flat_count()
    == old @sheet.chambers.flat_count() + result.sum(broken => broken.flattened.size)

  // A seam is reported when it opens, even if it only passes its air on.
  claim every index, seam in old @sheet.seams {
    @sheet.seams[index].is_open
      == (seam.is_open or any broken in result { broken.part == :seam(index) })
  }

  // However the needle is held or dragged, it dents nothing and nothing gives way under it.
  claim if old @tool == :needle and (old self).has_no_dent_or_landed_load() {
    result.is_empty() and @has_no_dent_or_landed_load()
  }

  var breaks = List<Break>()
  @spare_seconds += seconds
  while @spare_seconds >= tick_seconds {
    @spare_seconds -= tick_seconds
    outcome = @tick()
    @time_stall(outcome is not none)
    if outcome is some(broken) { breaks.push(broken) }
  }

  breaks
}

fn Bench.tick(edit self) -> Break? {
  claim @reported == old @reported + (if result is some(broken) { broken.flattened } else { [] })
  claim @sheet.chambers.flat_count()
    == old @sheet.chambers.flat_count() + (result?.flattened.size else 0)

  claim every index, seam in old @sheet.seams {
    @sheet.seams[index].is_open == (seam.is_open or result?.part == :seam(index))
  }

  // Under every tool, a pocket with air bears what the tool presses and what has landed on it.
  spec lingering = (old @landed.loads).map(load => landing.faded(load))
  claim every pocket in 0..@sheet.size() {
    if old @sheet.has_air(pocket) {
      pressed = @pressed_on(pocket, old @sheet.chambers, (old self).flat_share())
      @loads[pocket] == pressed + lingering[pocket]
    } else {
      @loads[pocket] == 0
    }
  }

  // The sheet bears just those loads, and then gives way if it has to.
  claim (@sheet, result) == after_giving_way(after_bearing(old @sheet, @loads))

  // What went flat drops its load on its neighbors, and the gauge gets the race as it ended.
  claim if result is some(broken) {
    landing.is_shared_out(@sheet, broken, lingering, @landed.loads)
      and @last_report == Report { broken, spots: after_bearing(old @sheet, @loads).weak_spots() }
  } else {
    @landed.loads == lingering and @last_report == old @last_report
  }

  claim @tool == old @tool
  claim if @tool == :needle and (old self).has_no_dent_or_landed_load() {
    result is none and @has_no_dent_or_landed_load()
  }

  for edit grip in @grips { grip.seconds += tick_seconds }
  @move_pin()
  @turn_rope()
  @landed.fade()
  flat_share = @flat_share()
  @loads = List.filled_by(@sheet.size(), pocket => @load_on(pocket, flat_share))
  @sheet.bear(@loads)
  spots = @sheet.weak_spots()
  broken = try @sheet.give_way()
  record(Report { broken, spots }, @sheet, edit @reported, edit @last_report, edit @landed)
  broken
}

// Counts what has just given way, lands its load, and tells the gauge of it. It takes a bench's
// fields, since a Bench's claims don't hold again until it's done.
fn record(
  take report: Report,
  sheet: Sheet,
  edit reported: ProofOnly<List<Int>>,
  edit last_report: Report?,
  edit landed: Landed,
) {
  spec flattened = (old report).broken.flattened
  proved require every i in 1..flattened.size { flattened[i - 1] < flattened[i] }

  proof rising_has_no_repeats(flattened)
  reported = proof_only(reported + flattened)
  landed.receive(sheet, report.broken)
  last_report = report
}

// A claim can't make a call that edits its argument, so these two make it on a copy.
fn after_bearing(take sheet: Sheet, loads: [Pascals]) -> Sheet {
  sheet.bear(loads)
  sheet
}

fn after_giving_way(take sheet: Sheet) -> (Sheet, Break?) {
  broken = sheet.give_way()
  (sheet, broken)
}

proof fn rising_has_no_repeats(pockets: [Int]) {
  require every i in 1..pockets.size { pockets[i - 1] < pockets[i] }
  claim every pocket in pockets { pocket <= pockets[pockets.size - 1] }
  claim every pocket: Int { pockets.count_of(pocket) == Int(pockets.has(pocket)) }

  if pockets.size > 0 { rising_has_no_repeats(pockets[..pockets.size - 1]) }
}

// Any number of fingers can press, but only the first to land steers another tool.
fn Bench.grip_on(self, tool: Tool) -> Grip? {
  if @tool == tool { @grips.first() } else { none }
}

fn Bench.move_pin(edit self) {
  grip = @grip_on(:pin) else return @pin.lift(tick_seconds)
  var push_back = 0.0
  for pocket, place in @roll.grid.centers {
    push_back += @pin.contact(place) * F64(@sheet.pressure(pocket))
  }

  @pin.drive(grip.at, @felt(push_back), tick_seconds)
}

fn Bench.turn_rope(edit self) {
  wanted = @grip_on(:wring).map(grip => wring.wanted_by(grip)) else 0.0
  var push_back = 0.0
  for pocket in 0..@sheet.size() { push_back += F64(@sheet.pressure(pocket)) }
  @wring.turn_toward(wanted, @felt(push_back), tick_seconds)
}

// A wider pocket pushes back over more of a tool, but stronger film is leaned on harder. So a tool
// goes at much the same pace on every roll.
fn Bench.felt(self, push_back: F64) -> F64 {
  push_back * @roll.grid.scale.powi(2) / @roll.strength()
}

// A spent rope stays spent as it unwinds, so that its advice can still be read.
fn Bench.time_stall(edit self, has_given_way: Bool) {
  if @is_rope_spent() { return }
  is_stalled = @tool == :wring and @wring.is_tightest() and not has_given_way
  @stalled_ticks = if is_stalled { @stalled_ticks + 1 } else { 0 }
}

fn Bench.flat_share(self) -> F64 { F64(@sheet.chambers.tally().popped) / F64(@sheet.size()) }

fn Bench.load_on(self, pocket: Int, flat_share: F64) -> Pascals {
  // The table takes whatever presses on a flat pocket.
  if not @sheet.has_air(pocket) { return 0 }
  @pressed_on(pocket, @sheet.chambers, flat_share) + @landed.loads[pocket]
}

fn Bench.pressed_on(self, pocket: Int, chambers: Chambers, flat_share: F64) -> Pascals {
  place = @roll.grid.centers[pocket]
  pressed = match @tool {
    :finger =>
      @grips.sum(grip => finger.load_at(grip, @roll.grid, pocket, chambers.sharers(pocket)))
    // The player leans on these to suit the film.
    :pin => @roll.strength() * @pin.load_at(place)
    :wring => @roll.strength() * @wring.load_at(place, flat_share)
    :needle => 0.0
  }

  pressed.to_int_clamped(low: 0)
}
