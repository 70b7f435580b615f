pub fn whole(number: Int) -> Integer { Integer.from_int(number) }

test "an exact quotient has the right sign" {
  expect exact_quotient(whole(-12), whole(4)) == whole(-3)
  expect "{exact_quotient(whole(Int.min_value()), whole(-1))}" == "9223372036854775808"
}
