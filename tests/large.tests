// A search that gave up or an audit that panicked would meet every claim, so large sizes are tried.
import tidymatrix {
  NotFound, Request, Solutions, System, default_attempts, draw_matrix, draw_system,
}
import ./counting { counting_request, digits_of_pi }
import ./rules { check_problem, check_system }

const large = Request { rows: 100, columns: 100, max_entry: 9 }

test "a 100 by 100 matrix can have a chosen determinant" {
  set_time_limit(120s)
  request = Request { ..large, determinant: -14 }
  check_problem(request, draw_matrix(request, seed: 1))
}

test "a 100 by 100 system can have a chosen rank" {
  set_time_limit(120s)
  solutions = each(Solutions.infinitely_many, Solutions.no_solution)
  request = Request { ..large, rank: 70 }
  check_system(request, solutions, draw_system(request, solutions, seed: 1))
}

test "a 100 by 100 system can have a chosen solution" {
  set_time_limit(120s)
  solution = List.filled_by(100, at => at * 7 % 19 - 9)
  (rank, solutions) = each((100, Solutions.exactly_one), (70, Solutions.infinitely_many))
  request = Request { ..large, rank }
  system = draw_system(request, solutions, seed: 1, solution: solution)
  check_system(request, solutions, system, solution)
}

test "a matrix or a system with many rows can have a determinant of many digits" {
  twenty = Request { ..large, rows: 20, columns: 20 }
  seed = each(1..=3)
  request = Request { ..twenty, determinant: -1_000_000_000_039 }
  check_problem(request, draw_matrix(request, seed))
  longest = Request { ..twenty, determinant: 999_999_999_999_989 }
  check_system(longest, :exactly_one, draw_system(longest, :exactly_one, seed))
}

type ManyRows = Int where 20 <= it <= 24
type LimitFromNine = Int where it >= 9
type LongDeterminant = Int where 1_000_000 <= it <= 1_000_000_000_000_000

// The fewest rows have the least room. test/large_determinants.stet goes up to 100.
test "any determinant from a million to 10^15 is drawn, from 20 rows and a limit of 9" (
  rows: ManyRows,
  limit: LimitFromNine?,
  size: LongDeterminant,
  is_negative: Bool,
  seed: Int,
) {
  set_time_limit(120s)
  determinant = if is_negative { -size } else { size }
  request = Request { rows, columns: rows, max_entry: limit else 9, determinant }
  check_problem(request, draw_matrix(request, seed))
  check_system(request, :exactly_one, draw_system(request, :exactly_one, seed))
}

test "the ends of Int's range don't overflow, with many rows" {
  determinant = each(Int.min_value(), Int.max_value())
  request = Request { rows: 20, columns: 20, max_entry: each(9, Int.max_value()), determinant }
  check_problem(request, draw_matrix(request, seed: 1))
  check_system(request, :exactly_one, draw_system(request, :exactly_one, seed: 1))
}

test "a solution can be chosen even if the determinant times its last number is past 64 bits" {
  request = Request { rows: 20, columns: 20, max_entry: 999, determinant: 2.pow(62) }
  solution = List.filled(20, 5)
  check_system(
    request,
    :exactly_one,
    draw_system(request, :exactly_one, seed: 1, solution: solution),
    solution,
  )
}

pub fn counting_system(
  rows: Size,
  max_entry: Int,
  seed: Int,
  max_attempts: Size = default_attempts,
) -> System {
  (request, chosen) = (counting_request(rows, max_entry), digits_of_pi(rows))
  system = draw_system(request, :exactly_one, seed, max_attempts, chosen)
  check_system(request, :exactly_one, system, chosen)
  system
}

test "a large system can have both eigenvalues and a chosen solution" {
  set_time_limit(120s)
  (rows, max_entry) = each((20, 99), (40, 999))
  _ = counting_system(rows, max_entry, seed: each(1..=3))
}

// This takes fewer than 60 simple forms, but they cost more than 60 attempts allow.
test "more attempts take a long search further" {
  set_time_limit(120s)
  expect counting_system(30, max_entry: 99, seed: 1, max_attempts: 60) fails NotFound {
    attempts: 60,
  }

  found = counting_system(30, max_entry: 99, seed: 1)
  expect counting_system(30, max_entry: 99, seed: 1, max_attempts: 1_000_000) == found
}
