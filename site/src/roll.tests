import ./chambers { Tally }

test "a roll and a number always give the same sheet, and the next number gives another" (
  roll: Roll,
  number: SheetNumber,
) {
  expect roll.tear_off(number) == roll.tear_off(number)
  expect roll.tear_off(number).films != roll.tear_off(next_number(number)).films
}

test "a sheet starts whole, with films of its own and a few weak seams" (number: SheetNumber) {
  for (roll, pockets, thinnest, thickest, most_weak) in [
    (Roll.fine, 360, 70_000, 130_000, 100),
    (Roll.regular, 160, 100_000, 190_000, 60),
    (Roll.jumbo, 40, 140_000, 260_000, 20),
  ] {
    sheet = roll.tear_off(number)
    expect sheet.chambers.tally() == Tally { whole: pockets, joined: 0, popped: 0 }
    expect sheet.films.all(film => thinnest <= film <= thickest)
    expect Set.of(sheet.films).size > pockets * 15 / 16
    expect 2 <= sheet.seams.count(seam => roll.is_weak(seam)) <= most_weak
    expect roll.thickness(thinnest) == 0.0 and roll.thickness(thickest) == 1.0
  }
}

// By chance alone, about one in twenty would have fewer.
test "every Jumbo sheet has at least two weak seams" {
  for number in 1..=500 {
    expect Roll.jumbo.tear_off(number).seams.count(seam => seam.strength <= 189_000) >= 2
  }
}

test "a sound seam outlasts any film, and a weak one may go before a top or after it" (roll: Roll) {
  sheet = roll.tear_off(each(1, 42, 999_999))
  (thin, thick) = (roll.thinnest_film, roll.thickest_film)
  for seam in sheet.seams {
    expect if roll.is_weak(seam) {
      seam.strength <= thin * 135 / 100
    } else {
      seam.strength > thick
    }
  }

  weak = sheet.seams.filter(seam => roll.is_weak(seam))
  expect weak.any(seam => seam.strength < thin) and weak.any(seam => seam.strength > thin)
}

test "every sheet has a seam between each two pockets that touch" (
  roll: Roll,
  number: SheetNumber,
) {
  expect roll.tear_off(number).seams.map(seam => (seam.a, seam.b)) == roll.grid.pairs()
}

fn sums(roll: Roll, number: SheetNumber) -> (Int, Int) {
  sheet = roll.tear_off(number)
  (sheet.films.sum(), sheet.seams.sum(seam => seam.strength))
}

// Links to sheets are shared, so a change to the seeding mustn't go unnoticed.
test "a number gives the sheet that it always has" {
  expect Roll.regular.tear_off(1).films[..3] == [163_263, 146_839, 151_670]
  expect sums(:regular, 1) == (23_448_789, 134_648_216)
  expect sums(:regular, 999_999) == (22_566_272, 132_628_441)
  expect sums(:fine, 1) == (35_914_788, 219_003_913) and sums(:jumbo, 1) == (8_073_694, 42_419_465)
}

expect next_number(41) == 42
expect next_number(999_999) == 1
