import tidymatrix { NotFound, Request, draw_matrix }
import ./rules { check_problem }

test "every small shape can have every rank" {
  rows = each(1..=5)
  columns = each(1..=5)
  for rank in 0..=min(rows, columns) {
    request = Request { rows, columns, max_entry: 4, rank }
    for seed in 0..3 { check_problem(request, draw_matrix(request, seed)) }
  }
}

test "the smallest and the largest limit both work" {
  request = Request { rows: 6, columns: 6, max_entry: each(1, Int.max_value()), rank: each(4, 6) }
  check_problem(request, draw_matrix(request, seed: each(Int.min_value(), Int.max_value())))
}

test "a tall matrix of rank 1 can be had, whether or not its rows have room to differ" {
  request = Request { rows: 40, columns: 3, max_entry: each(1, 79, 80), rank: 1 }
  check_problem(request, draw_matrix(request, seed: 1))
}

test "a seed repeats its problem, and other seeds give fresh ones" {
  request = Request { rows: 3, columns: 4, max_entry: 9, rank: 2 }
  expect draw_matrix(request, seed: 7) == draw_matrix(request, seed: 7)
  expect Set.of(List.filled_by(100, seed => draw_matrix(request, seed).matrix.rows)).size == 100
}

test "no row of the reduced form is left in the problem" {
  for seed in 0..100 {
    problem = draw_matrix(Request { rows: 2, columns: 4, max_entry: 2 }, seed)
    for row in problem.simple_form.rows {
      expect not problem.matrix.rows.has(row)
      expect not problem.matrix.rows.has(row.map(entry => -entry))
    }
  }
}

test "the search gives up rather than return a giveaway" {
  // Rows of two nonzero entries from -1 to 1 have only two directions.
  request = Request { rows: 3, columns: 2, max_entry: 1 }
  expect draw_matrix(request, seed: 1, max_attempts: 20) fails NotFound { attempts: 20 }
}

test "the entries of a 3 by 3 of a chosen rank stay far below a huge limit" {
  request = Request { rows: 3, columns: 3, max_entry: 1_000_000_000, rank: each(2, 3) }
  for seed in 0..100 {
    expect draw_matrix(request, seed).matrix.is_within(1_000_000)
  }
}
