// What's on the bench just now, and everything that a player can do to it.
import storage
import widgets/toasts
import ./arrival
import ./bench { Bench }
import ./camera { Camera }
import ./feed { Feed }
import ./puffs { Puff }
import ./roll { Roll }
import ./saves
import ./sheet { Break }
import ./shelf { Shelf }
import ./speaker { Speaker }
import ./tool { Tool }
import ./vector { Vector }
import ./voices

pub var bench = arrival.first_bench()
var put_aside = Shelf()
pub var recent_puffs: List<Puff> = []
pub var feeding: Feed? = none

// The lamp shows how strong each film is, and which seams are weak.
pub var is_lamp_on = false

// Where a mouse is hovering, on the sheet or near it.
pub var aim: Vector? = none

// This goes up whenever the picture may have changed.
pub var revision = 0

// A count that can't be saved isn't worth interrupting anyone for.
live saved_total = storage.slot("popped", u32(0), shows_notice: false)
live sound_setting = storage.slot("sound", true)

pub live tally = @bench.sheet.chambers.tally()
pub live has_sound = @sound_setting.value
pub live popped_in_all = Int(@saved_total.value)

pub fn aim_at(place: Vector?) {
  @aim = place
  @revision += 1
}

pub fn choose(tool: Tool) {
  // The first prick can't wait for sound to start, which a touch only allows once it ends.
  if tool == :needle { Speaker.wake() }
  @bench.choose(tool)
  @revision += 1
}

pub fn choose_roll(wanted: Roll) {
  if wanted == @bench.roll { return }
  if saves.load_if_newer(wanted) is some(newer) { @put_aside.replace(newer) }

  // The sheet that's leaving was saved when it last changed. To save it again now could undo what
  // another tab has done since.
  @put_aside.swap(edit @bench, wanted)
  take_up_sheet()
}

// Goes on with a sheet that was left a while ago. A cascade that was cut short then mustn't go on.
pub fn resume(left: Bench) {
  @bench = left.made_still(@bench.tool)
  take_up_sheet()
}

// Keeps the sheet that has just come onto the bench, and clears away what was moving before it did.
fn take_up_sheet(take slide: Feed? = none) {
  saves.save(@bench)
  @feeding = slide
  @recent_puffs = []
  @revision += 1
}

pub fn toggle_lamp() {
  @is_lamp_on = not @is_lamp_on
  @revision += 1
}

pub fn toggle_sound() { @sound_setting.set(not @has_sound) }

pub fn hold(id: Int, at: Vector, camera: Camera) {
  Speaker.wake()
  @bench.hold(id, at)
  if @feeding is none and @bench.prick(at) is some(broken) { take_note_of([broken], camera) }
}

pub fn move(id: Int, to: Vector) { @bench.move(id, to) }

pub fn release(id: Int) {
  // A touch only counts as a press, for sound, when it ends.
  Speaker.wake()
  @bench.release(id)
  @revision += 1
}

pub fn release_all() {
  @bench.release_all()
  @revision += 1
}

// A button or a key that's let go in another window is never reported.
task release_on_leaving {
  loop {
    await Window.wait_for(["blur"])
    release_all()
  }
}

// A second request while a sheet is still arriving would throw that one away unseen.
pub fn next_sheet() {
  // A slide outlasts the pause only if the frames are slow.
  if pause_requests.running or @feeding is not none { return }
  pause_requests()
  is_motion_reduced = Window.matches_media("(prefers-reduced-motion: reduce)")
  slide = if is_motion_reduced { none } else { Feed { used: @bench } }
  @bench = @bench.with_next_sheet()
  take_up_sheet(slide: slide)
}

action pause_requests() {
  restart if running

  await sleep(700ms)
}

pub fn advance(seconds: F64, camera: Camera) {
  if edit @feeding is some(arriving) {
    arriving.seconds += seconds
    if arriving.is_over() { @feeding = none }
  } else if @bench.is_still() and @recent_puffs.is_empty() {
    // A flat sheet can be brought back during the pause that another roll began.
    if @bench.is_used_up() and not pause_requests.running { finish_sheet(@bench) }
    return
  } else {
    puffs.grow_older(edit @recent_puffs, seconds)
    take_note_of(@bench.advance(seconds), camera)
  }

  @revision += 1
}

fn take_note_of(breaks: [Break], camera: Camera) {
  for broken in breaks {
    @recent_puffs.append(puffs.of(broken))
    if @has_sound { Speaker.play(voices.note_for(broken, @bench.roll, camera)) }
  }

  if not breaks.is_empty() { saves.save(@bench) }
  popped = u32(breaks.sum(broken => broken.flattened.size))
  if popped > 0 {
    @saved_total.change(total => total = total.saturating_add(popped))
  }
}

fn finish_sheet(used: Bench) {
  // A sheet that has any air in it, or a hand on it, only goes when the player asks.
  proved require used.grips.is_empty() and used.sheet.chambers.fates.all(fate => fate == :popped)

  toasts.show("Sheet no. {used.number} is flat. Here's another.", kind: :success, duration: 3s)
  next_sheet()
}
