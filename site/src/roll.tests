import ./chambers { Tally }

test "a number always gives the same sheet, and the next gives another" (number: SheetNumber) {
  expect tear_off(number) == tear_off(number)
  expect tear_off(number).films != tear_off(after(number)).films
}

test "a sheet starts whole, with films of its own and a few weak seams" (number: SheetNumber) {
  sheet = tear_off(number)
  expect sheet.chambers.tally() == Tally { whole: 160, joined: 0, popped: 0 }
  expect sheet.films.all(film => 100_000 <= film <= 190_000)
  expect Set.of(sheet.films).size > 150
  expect 1 <= sheet.seams.count(is_weak) <= 60
}

expect after(41) == 42
expect after(999_999) == 1
