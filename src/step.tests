test "steps print in textbook notation" {
  expect "{Step.rows(:add(1, 0, -3))}" == "R2 -> R2 - 3 R1"
  expect "{Step.columns(:add(0, 2, 1))}" == "C1 -> C1 + C3"
  expect "{Step.rows(:swap(0, 2))}" == "R1 <-> R3"
  expect "{Step.columns(:negate(1))}" == "C2 -> -C2"
}
