fn peak(levels: [F32]) -> F64 { levels.map(level => F64(level).abs()).max() else 0.0 }

test "every sound can be heard, never clips, and ends in silence" {
  for outcome in Outcome.all {
    levels = samples(outcome, each(0..variant_count))
    expect 0.1 < peak(levels) <= 1.0
    expect peak(levels[levels.size - 20..]) < 0.002
  }
}

fn burst(flattened: List<Int>, load: Int, roll: Roll = :regular) -> Note {
  broken = Break { part: :top(flattened[0]), pocket: flattened[0], flattened, load }
  note_for(broken, roll, Camera { width: 800.0, height: 600.0 })
}

test "a strong pocket is higher and louder than a weak one, and a pair is deeper" {
  (weak, strong, pair) = (burst([0], 100_000), burst([15], 190_000), burst([0, 1], 200_000))
  expect pair.speed < weak.speed < strong.speed and weak.volume < strong.volume
  expect weak.pan < 0.0 < strong.pan
}

test "any Fine pop is higher and softer than any Regular one, and any Jumbo pop is deeper" {
  [fine, regular, jumbo] = Roll.all.map(roll => {
    (burst([0], roll.thinnest_film, roll: roll), burst([0], roll.thickest_film, roll: roll))
  }) else panic("there are three rolls")

  expect fine.0.speed > regular.1.speed and regular.0.speed > jumbo.1.speed
  expect fine.1.volume < regular.0.volume
  expect regular.0.volume < jumbo.0.volume and regular.1.volume < jumbo.1.volume <= 1.0
}

expect burst([0], 145_000).speed == 1.0 and burst([0], 145_000).volume == 0.6

test "a prick has no load, and sounds as a middling pocket of its roll does when it bursts" (
  roll: Roll,
) {
  broken = Break { part: :pinhole(3), pocket: 3, flattened: [3], load: 0 }
  note = note_for(broken, roll, Camera { width: 800.0, height: 600.0 })
  middling = burst([3], (roll.thinnest_film + roll.thickest_film) / 2, roll: roll)
  expect note == Note { ..middling, outcome: :pricked }
  expect samples(note.outcome, note.variant) == samples(:burst, middling.variant)
}
