import ./sheet { Seam }

// Pocket 0 is in the middle of 1, 2 and 3, and pocket 4 is beyond 3. All burst at 100 kilopascals.
fn star() -> Sheet {
  seams = [(0, 1), (2, 0), (0, 3), (3, 4)].map(((a, b)) => Seam { a, b, strength: 300_000 })
  Sheet(List.filled(5, 100_000), seams)
}

// Presses a pocket until something gives way.
fn burst(edit sheet: Sheet, pocket: Int, load: Pascals = 100_000) -> Landed {
  loop {
    sheet.bear(List.filled_by(sheet.size(), other => if other == pocket { load } else { 0 }))
    broken = sheet.give_way() else continue
    var landed = Landed(sheet.size())
    landed.receive(sheet, broken)
    return landed
  }
}

test "a burst pocket's whole load lands on its neighbors, and no further" {
  var sheet = star()
  expect burst(edit sheet, 0).loads == [0, 33_334, 33_333, 33_333, 0]
}

test "a neighbor that has popped takes no share" {
  var sheet = star()
  _ = burst(edit sheet, 1)
  expect burst(edit sheet, 0).loads == [0, 0, 50_000, 50_000, 0]
  expect burst(edit sheet, 2).loads == [0, 0, 0, 0, 0]
}

test "a joined pair's load lands on the neighbors of both, and one that's beside both counts once" {
  // Pockets 0 and 1 have the weak seam. 2 is beside 0, 3 is beside 1, 4 is beside both, and 5 is
  // beside neither.
  sound = [(0, 2), (3, 1), (0, 4), (1, 4), (4, 5)].map(((a, b)) => Seam { a, b, strength: 300_000 })
  var sheet = Sheet(List.filled(6, 100_000), sound + [Seam { a: 0, b: 1, strength: 50_000 }])
  pressed = each(0, 1)
  expect burst(edit sheet, pressed).loads.sum() == 0 and sheet.chambers.tally().joined == 2
  expect burst(edit sheet, pressed, load: 200_000).loads == [0, 0, 66_667, 66_667, 66_666, 0]
}

test "a pocket that leaks away drops its load on its neighbors too" {
  seams = [Seam { a: 0, b: 1, strength: 25_000 }, Seam { a: 1, b: 2, strength: 300_000 }]
  var sheet = Sheet([1_000, 100_000, 100_000], seams)
  _ = burst(edit sheet, 0)
  expect burst(edit sheet, 1).loads == [0, 0, 25_000]
}

test "a landed load fades to nothing" {
  var sheet = star()
  var landed = burst(edit sheet, 4)
  landed.fade()
  expect landed.loads == [0, 0, 0, 98_000, 0]
  for _ in 0..600 { landed.fade() }
  expect landed.loads.sum() == 0
}
