// The sheets that the browser keeps from one visit to the next, which all its tabs share.
import json { Json }
import ./bench { Bench }
import ./roll { Roll, SheetNumber }
import ./sheet { Wear }

// The roll and the number give all of a sheet's strengths, so those aren't saved.
data SavedSheet { number: SheetNumber, wear: Wear }
SavedSheet is Json { is_saved = true }

const last_roll_key = "roll"

// What was stored for each roll just after this tab last tried to save it.
var last_seen = Map<Roll, Text?>()

fn key(roll: Roll) -> Text { "sheet.{roll.name}" }

fn stored(roll: Roll) -> Text? { Storage.get(:local, key(roll)) }

pub fn last_roll() -> Roll? { Roll.from_name(try Storage.get(:local, last_roll_key)) }

pub fn load(roll: Roll) -> Bench? {
  claim if result is some(kept) { kept.roll == roll and kept.is_still() }

  saved = try json.try_decode<SavedSheet>(try stored(roll))
  Bench.restored(roll, saved.number, saved.wear)
}

// A sheet that was saved on an earlier visit, or by another tab since this one last tried. If this
// tab's save failed, the older sheet that it left there doesn't count.
pub fn load_if_newer(roll: Roll) -> Bench? {
  if @last_seen.get(roll) == some(stored(roll)) { none } else { load(roll) }
}

// A sheet that can't be saved isn't worth interrupting anyone for.
pub fn save(in_play: Bench) {
  roll = in_play.roll
  saved = SavedSheet { number: in_play.number, wear: in_play.sheet.wear() }
  _ = Storage.set(:local, key(roll), json.encode(saved))
  _ = Storage.set(:local, last_roll_key, roll.name)
  @last_seen[roll] = stored(roll)
}
