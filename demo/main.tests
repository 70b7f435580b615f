test "a worksheet has its key, and its seed brings it back" {
  expect worksheet(1).contains("\nAnswers\n1. 14\n2. -1 with [")
  expect worksheet(1) == worksheet(1)
  expect worksheet(1).lines()[1..] != worksheet(2).lines()[1..]
}
