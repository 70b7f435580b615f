import ./numbers { whole }

test "row steps print in textbook notation" {
  expect "{RowStep.swap(0, 1)}" == "R1 <-> R2"
  expect "{RowStep.combine(2, whole(4), 1, whole(5))}" == "R3 -> 4 R3 + 5 R2"
  expect "{RowStep.combine(2, whole(1), 0, whole(-1))}" == "R3 -> R3 - R1"
  expect "{RowStep.divide(1, whole(-4))}" == "R2 -> R2 / -4"
  expect "{RowStep.divide(1, whole(-1))}" == "R2 -> -R2"
}

test "a step isn't valid if it could lose an equation, or names a row that isn't there" {
  expect RowStep.combine(1, whole(2), 0, whole(3)).is_valid(2)
  expect not RowStep.combine(1, whole(0), 0, whole(3)).is_valid(2)
  expect not RowStep.combine(1, whole(1), 1, whole(-1)).is_valid(2)
  expect not RowStep.divide(1, whole(0)).is_valid(2)
  expect not RowStep.swap(0, 2).is_valid(2)
}
