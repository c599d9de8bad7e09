test "joined pockets go flat together, and leave the rest alone" {
  var chambers = Chambers(6)
  expect chambers.tally() == Tally { whole: 6, joined: 0, popped: 0 }

  chambers.join(0, 1)
  chambers.join(4, 3)
  expect chambers.tally() == Tally { whole: 2, joined: 4, popped: 0 }

  chambers.join(3, 2)
  expect chambers.sharing(4) == [2, 3, 4]

  chambers.flatten(2)
  expect chambers.fates == [:joined, :joined, :popped, :popped, :popped, :whole]
  expect chambers.tally() == Tally { whole: 1, joined: 2, popped: 3 }
}

test "joining two chambers joins every pocket of both" {
  var chambers = Chambers(4)
  chambers.join(0, 1)
  chambers.join(2, 3)
  chambers.join(1, 2)
  expect chambers.sharing(3) == [0, 1, 2, 3]
}
