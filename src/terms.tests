fn term(coefficient: Int, name: Str = "") -> Term {
  Term { coefficient: Integer.from_int(coefficient), name }
}

test "a sum leaves out zero terms, and a 1 unless it's the constant" {
  expect sum_of_terms([term(2), term(-2, "x2")]) == "2 - 2 x2"
  expect sum_of_terms([term(0), term(-1, "x2"), term(0, "x3"), term(1, "x4")]) == "-x2 + x4"
  expect sum_of_terms([term(1, "t"), term(-1)]) == "t - 1"
  expect sum_of_terms([term(0), term(0, "x2")]) == "0"
  expect sum_of_terms([term(Int.min_value(), "t")]) == "-9223372036854775808 t"
}
