import tidymatrix { Request, draw_matrix }
import ./rules { check_problem }

fn check_is_drawn(size: Int, max_entry: Int, determinant: Int) {
  request = Request { rows: size, columns: size, max_entry, determinant }
  check_problem(request, draw_matrix(request, seed: determinant))
}

test "every classroom determinant can be had, even a prime beyond the limit" {
  size = each(2..=5)
  for determinant in -60..=60 { check_is_drawn(size, max_entry: 9, determinant) }
}

test "a determinant with many factors can be had when only one split of them fits" {
  // [[9, 7], [-7, 9]] has this determinant. Its simple form has the diagonal 1, 130.
  request = Request { rows: 2, columns: 2, max_entry: 9, determinant: 130 }
  for seed in 0..10 { check_problem(request, draw_matrix(request, seed)) }
}

test "the determinant of any 2 by 2 matrix of nonzero digits can be had within its limit" {
  max_entry = each(1..=9)
  var products = Set<Int>(), determinants = Set<Int>()
  for first in 1..=max_entry {
    for second in 1..=max_entry { products.extend([first * second, -first * second]) }
  }

  for diagonal in products {
    for other in products { determinants.add(diagonal - other) }
  }

  for determinant in determinants {
    request = Request { rows: 2, columns: 2, max_entry, determinant }
    for seed in 0..5 { check_problem(request, draw_matrix(request, seed)) }
  }
}

test "a single entry is its own determinant" {
  check_is_drawn(1, max_entry: 9, determinant: each(-9, 0, 4))
}

test "the largest determinant that a limit allows can be had" {
  check_is_drawn(2, max_entry: 1, determinant: 2)
  check_is_drawn(2, max_entry: 9, determinant: -162)
  check_is_drawn(3, max_entry: 2, determinant: 32)
}

test "the ends of Int's range don't overflow" {
  determinant = each(Int.min_value(), Int.max_value())
  check_is_drawn(each(2, 4), max_entry: each(10_000_000_000, Int.max_value()), determinant)
}
