fn peak(levels: [F32]) -> F64 { levels.map(level => F64(level).abs()).max() else 0.0 }

test "every sound can be heard, never clips, and ends in silence" {
  for outcome in Outcome.all {
    levels = samples(outcome, each(0..variant_count))
    expect 0.1 < peak(levels) <= 1.0
    expect peak(levels[levels.size - 20..]) < 0.002
  }
}

fn burst(flattened: List<Int>, load: Int) -> Note {
  broken = Break { part: :top(flattened[0]), pocket: flattened[0], flattened, load }
  note_for(broken, :regular, Camera { width: 800.0, height: 600.0 })
}

test "a strong pocket is higher and louder than a weak one, and a pair is deeper" {
  (weak, strong, pair) = (burst([0], 100_000), burst([15], 190_000), burst([0, 1], 200_000))
  expect pair.speed < weak.speed < strong.speed and weak.volume < strong.volume
  expect weak.pan < 0.0 < strong.pan
}
