test "a polynomial prints expanded and factored" {
  expect "{Polynomial.of([2, 5, 2])}" == "t^3 - 9 t^2 + 24 t - 20 = (t - 2)^2 (t - 5)"
  expect "{Polynomial.of([1, 0, -1, 0])}" == "t^4 - t^2 = (t + 1) t^2 (t - 1)"
  expect "{Polynomial.of([0])}" == "t = t"
  expect "{Polynomial.of([-1])}" == "t + 1 = (t + 1)"
}

test "its coefficients are exact past 64 bits" {
  polynomial = Polynomial.of([Int.min_value(), Int.min_value()])
  expect polynomial.expanded()
    == "t^2 + 18446744073709551616 t + 85070591730234615865843651857942052864"
  expect polynomial.factored() == "(t + 9223372036854775808)^2"
}
