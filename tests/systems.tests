import tidymatrix { Request, Solutions, draw_system }
import ./rules { check_system }

test "each shape and rank has just the kinds of system that it should" {
  rows = each(1..=4)
  columns = each(1..=4)
  solutions = each(Solutions.all)
  for rank in 0..=min(rows, columns) {
    request = Request { rows, columns, max_entry: 6, rank }
    is_possible = match solutions {
      :exactly_one => rank == columns
      :infinitely_many => rank < columns
      :no_solution => rank < rows
    }

    if is_possible {
      check_system(request, solutions, draw_system(request, solutions, seed: rank))
    } else {
      expect draw_system(request, solutions, seed: rank) fails :solutions_against_rank
    }
  }
}

test "a rank that's left out is the highest that allows the solutions" {
  request = Request { rows: 3, columns: 3, max_entry: 9 }
  expect draw_system(request, :exactly_one, seed: 1).answer.rank == 3
  expect draw_system(request, :infinitely_many, seed: 1).answer.rank == 2
  expect draw_system(request, :no_solution, seed: 1).answer.rank == 2
}

test "a system's coefficients can have a chosen determinant" {
  request = Request { rows: 3, columns: 3, max_entry: 9, determinant: each(-1, 12, 101) }
  for seed in 0..20 {
    check_system(request, :exactly_one, draw_system(request, :exactly_one, seed))
  }

  expect draw_system(request, :no_solution, seed: 1) fails :solutions_against_rank
}

test "a system's coefficients can have chosen eigenvalues" {
  solutions = each(Solutions.all)
  eigenvalues: List<Int> = [if solutions == :exactly_one { 1 } else { 0 }, 3, -2]
  request = Request { rows: 3, columns: 3, max_entry: 9, eigenvalues }
  for seed in 0..20 {
    check_system(request, solutions, draw_system(request, solutions, seed))
  }
}

test "a singular system can be had when multiples of its eigenvalue don't fit the right side" {
  solutions = each(Solutions.infinitely_many, Solutions.no_solution)
  eigenvalues: List<Int> = each([5, 0], [8, 0], [0, 0, 5], [0, 0, 0, -3])
  size = eigenvalues.size
  request = Request { rows: size, columns: size, max_entry: 9, rank: 1, eigenvalues }
  for seed in 0..5 {
    system = draw_system(request, solutions, seed)
    check_system(request, solutions, system)
    expect system.right_side().any(entry => entry != 0)
  }
}

test "a system whose eigenvalues are all 0 isn't solved by setting every unknown to 0" {
  request = Request { rows: 2, columns: 2, max_entry: 9, eigenvalues: [0, 0] }
  expect draw_system(request, :infinitely_many, seed: 0).right_side() != [0, 0]
}
