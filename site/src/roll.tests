import ./chambers { Tally }

test "a number always gives the same sheet, and the next gives another" (number: SheetNumber) {
  expect tear_off(number) == tear_off(number)
  expect tear_off(number).films != tear_off(after(number)).films
}

test "a sheet starts whole, with films of its own and a few weak seams" (number: SheetNumber) {
  sheet = tear_off(number)
  expect sheet.chambers.tally() == Tally { whole: 160, joined: 0, popped: 0 }
  expect sheet.films.all(film => 100_000 <= film <= 190_000)
  expect Set.of(sheet.films).size > 150
  expect 1 <= sheet.seams.count(is_weak) <= 60
}

test "a sound seam outlasts any film, and a weak one may go before a top or after it" {
  sheet = tear_off(each(1, 42, 999_999))
  for seam in sheet.seams {
    expect if is_weak(seam) { seam.strength <= 135_000 } else { seam.strength > 190_000 }
  }

  weak = sheet.seams.filter(is_weak)
  expect weak.any(seam => seam.strength < 100_000) and weak.any(seam => seam.strength > 100_000)
}

test "every sheet has a seam between each two pockets that touch" (number: SheetNumber) {
  expect tear_off(number).seams.map(seam => (seam.a, seam.b)) == grid.pairs()
}

// Links to sheets are shared, so a change to the seeding mustn't go unnoticed.
test "a number gives the sheet that it always has" {
  first = tear_off(1)
  expect first.films[..3] == [163_263, 146_839, 151_670]
  expect (first.films.sum(), first.seams.sum(seam => seam.strength)) == (23_448_789, 134_648_216)
  last = tear_off(999_999)
  expect (last.films.sum(), last.seams.sum(seam => seam.strength)) == (22_566_272, 132_628_441)
}

expect after(41) == 42
expect after(999_999) == 1
