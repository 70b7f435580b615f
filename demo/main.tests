test "a worksheet has its key, and its seed brings it back" {
  expect worksheet(1).contains("\nAnswers\n\n1. The determinant\n")
  expect worksheet(1).contains("\nDeterminant: 14\n\n2. The eigenvalues and eigenvectors\n")
  expect worksheet(1).contains("\nEigenvectors for -1: [")
  expect worksheet(1) == worksheet(1)
  expect worksheet(1).lines()[1..] != worksheet(2).lines()[1..]
}

test "the key works each problem through to its conclusion" {
  key = worksheet(7)
  expect key.contains("\n1. The determinant\n-1  -7  -2\n 1   3   3\n 1   1   7\n\nR2 -> R2 + R1\n")
  expect key.contains(
    "\nCharacteristic polynomial: t^3 - 4 t^2 + t + 6 = (t + 1) (t - 2) (t - 3)\n"
  )
  expect key.ends_with("\n\nx1 = -1 - x3\nx2 = -3 + 3 x3\nx3 is free")
}
