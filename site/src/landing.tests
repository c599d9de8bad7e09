import ./sheet { Seam }

// Pocket 0 is in the middle of 1, 2 and 3, and pocket 4 is beyond 3. All burst at 100 kilopascals.
fn star() -> Sheet {
  seams = [(0, 1), (2, 0), (0, 3), (3, 4)].map(((a, b)) => Seam { a, b, strength: 300_000 })
  Sheet(List.filled(5, 100_000), seams)
}

fn burst(edit sheet: Sheet, pocket: Int) -> Landed {
  loop {
    sheet.bear(List.filled_by(sheet.size(), other => if other == pocket { 100_000 } else { 0 }))
    broken = sheet.give_way() else continue
    var landed = Landed(sheet.size())
    landed.receive(sheet, broken)
    return landed
  }
}

test "a burst pocket's whole load lands on its neighbors, and no further" {
  var sheet = star()
  expect burst(edit sheet, 0).loads == [0, 33_334, 33_333, 33_333, 0]
}

test "a neighbor that has popped takes no share" {
  var sheet = star()
  _ = burst(edit sheet, 1)
  expect burst(edit sheet, 0).loads == [0, 0, 50_000, 50_000, 0]
  expect burst(edit sheet, 2).loads == [0, 0, 0, 0, 0]
}

test "a landed load fades to nothing" {
  var sheet = star()
  var landed = burst(edit sheet, 4)
  landed.fade()
  expect landed.loads == [0, 0, 0, 98_000, 0]
  for _ in 0..600 { landed.fade() }
  expect landed.loads.sum() == 0
}
