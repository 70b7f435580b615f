// Facts about sums over a range of indexes.

pub proof fn sum_is_linear(
  count: Int,
  a: Int,
  f: fn(Int) -> Int,
  b: Int,
  g: fn(Int) -> Int,
  mixed: fn(Int) -> Int,
) {
  require every at in 0..count { mixed(at) == a * f(at) + b * g(at) }
  decreases count
  claim range_list(0, count).sum(mixed)
    == a * range_list(0, count).sum(f) + b * range_list(0, count).sum(g)

  if count > 0 {
    last = count - 1
    sum_is_linear(last, a, f, b, g, mixed)
    prove range_list(0, count).sum(f) == range_list(0, last).sum(f) + f(last)
    prove range_list(0, count).sum(g) == range_list(0, last).sum(g) + g(last)
  }
}

// Two sums whose terms differ in at most two places.
pub proof fn sum_differs_at_two(
  count: Int,
  first: Int,
  second: Int,
  f: fn(Int) -> Int,
  g: fn(Int) -> Int,
) {
  require 0 <= first < count, 0 <= second < count, first != second
  require every at in 0..count { at == first or at == second or f(at) == g(at) }
  claim range_list(0, count).sum(f) - f(first) - f(second)
    == range_list(0, count).sum(g) - g(first) - g(second)

  sum_differs_at(range_list(0, count), first, f, at => if at == first { g(at) } else { f(at) })
  sum_differs_at(range_list(0, count), second, at => if at == first { g(at) } else { f(at) }, g)
}
