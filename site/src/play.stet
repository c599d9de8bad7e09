// What's on the bench just now, and everything that a player can do to it.
import router
import ./bench { Bench }
import ./puffs { Puff }
import ./roll { SheetNumber }
import ./tool { Tool }
import ./vector { Vector }

pub var bench = Bench(first_number())
pub var recent_puffs: List<Puff> = []

// Where a mouse is hovering, on the sheet or near it.
pub var aim: Vector? = none

// This goes up whenever the picture may have changed.
pub var revision = 0

pub live tally = @bench.sheet.chambers.tally()

// A link can name a sheet, as in /?sheet=42.
fn first_number() -> SheetNumber {
  asked = router.query("sheet")?.to_int() else 0
  SheetNumber.of(asked) else (1 + Random.below(9000))
}

pub fn aim_at(place: Vector?) {
  @aim = place
  @revision += 1
}

pub fn choose(tool: Tool) {
  @bench.choose(tool)
  @revision += 1
}

pub fn hold(id: Int, at: Vector) { @bench.hold(id, at) }

pub fn move(id: Int, to: Vector) { @bench.move(id, to) }

pub fn release(id: Int) {
  @bench.release(id)
  @revision += 1
}

// A button or a key that's let go in another window is never reported.
task release_on_leaving {
  loop {
    await Window.wait_for(["blur"])
    @bench.release_all()
    @revision += 1
  }
}

pub fn advance(seconds: F64) {
  if @bench.is_still() and @recent_puffs.is_empty() { return }
  puffs.grow_older(edit @recent_puffs, seconds)
  for broken in @bench.advance(seconds) { @recent_puffs.append(puffs.of(broken)) }
  @revision += 1
}
