// Systems that are drawn for a solution that the caller chose.
import tidymatrix { Request, Solutions, System, Vector, draw_system, work_system }
import ./agreement { check_formulas }
import ./rules { check_system }
import ./samples { three, two }

fn drawn(request: Request, solutions: Solutions, solution: Vector, seed: Int) -> System {
  system = draw_system(request, solutions, seed, solution: solution)
  check_system(request, solutions, system, chosen: solution)
  system
}

test "each seed gives its own equations for the same solution" {
  var different = Set<List<Vector>>()
  for seed in 1..=100 {
    system = drawn(three, :exactly_one, [2, -1, 3], seed)
    expect "{work_system(system.augmented).outcome}" == "x1 = 2\nx2 = -1\nx3 = 3"
    different.add(system.augmented.rows)
  }

  expect different.size >= 90
  expect drawn(three, :exactly_one, [2, -1, 3], 1) == drawn(three, :exactly_one, [2, -1, 3], 1)
}

test "a solution can be chosen along with a determinant" {
  _ = drawn(Request { ..two, determinant: 5 }, :exactly_one, [1, 2], seed: each(1..=20))
}

test "a solution can be chosen along with eigenvalues" {
  _ = drawn(Request { ..two, eigenvalues: [2, 5] }, :exactly_one, [1, 2], seed: each(1..=20))
}

test "one of infinitely many solutions can be chosen, with free unknowns that aren't 0" {
  request = Request { ..three, columns: 4, rank: 2 }
  system = drawn(request, :infinitely_many, [1, -2, 3, 1], seed: each(1..=20))
  expect system.answer.null_space.size == 2
  :solved(unknowns) = work_system(system.augmented).outcome else panic("it has solutions")
  expect unknowns.size == 4 and unknowns.count(unknown => unknown is :free) == 2
  check_formulas(unknowns, [1, -2, 3, 1], constants: 1)
}

test "a chosen solution meets more equations than there are unknowns" {
  _ = drawn(Request { ..three, rows: 4 }, :exactly_one, [0, 4, -1], seed: each(1..=20))
}

test "a list of the wrong length is refused" {
  solution: Vector = each([2, -1], [2, -1, 3, 1], [])
  expect draw_system(three, :exactly_one, seed: 1, solution: solution) fails :solution_against_size
  tall = Request { ..three, rows: 4 }
  expect draw_system(tall, :exactly_one, seed: 1, solution: [
    1, 2, 3, 4,
  ]) fails :solution_against_size
}

test "a list is refused for a system that's to have no solution" {
  expect draw_system(three, :no_solution, seed: 1, solution: [
    2, -1, 3,
  ]) fails :solution_against_no_solution
}

test "a list that's beyond the limit is refused, until the limit is raised" {
  expect draw_system(two, :exactly_one, seed: 1, solution: [12, 34]) fails :solution_beyond_limit
  _ = drawn(Request { ..two, max_entry: 34 }, :exactly_one, [12, 34], seed: 1)
}

test "a solution of zeros is drawn, with the right side that it forces" {
  (request, solutions) = each(
    (three, Solutions.exactly_one),
    (three, Solutions.infinitely_many),
    (Request { ..three, eigenvalues: [1, 2, 4] }, Solutions.exactly_one),
  )
  expect drawn(request, solutions, [0, 0, 0], seed: 1).right_side() == [0, 0, 0]
}

test "any other solution is kept out of the null space, unless the rank is 0" {
  request = each(two, Request { ..two, eigenvalues: [0, 1] })
  for seed in 0..50 {
    expect drawn(request, :infinitely_many, [1, 1], seed).right_side() != [0, 0]
  }

  expect drawn(Request { ..two, rank: 0 }, :infinitely_many, [1, 1], 1).right_side() == [0, 0]
}

test "a long code can be the solution, along with eigenvalues" {
  eigenvalues: List<Int> = [1, -2, 2, 3, 3, -3, -1, 1, 2, each(-2, 0)]
  request = Request { rows: 10, columns: 10, max_entry: 9, eigenvalues }
  solutions: Solutions = if eigenvalues.has(0) { :infinitely_many } else { :exactly_one }
  for seed in 0..3 {
    _ = drawn(request, solutions, [3, 1, 4, 1, 5, 9, 2, 6, 5, 3], seed)
  }
}

test "every code of three digits can be the solution, at a limit of 9" {
  (request, solutions) = each(
    (three, Solutions.exactly_one),
    (three, Solutions.infinitely_many),
    (Request { ..three, determinant: 5 }, Solutions.exactly_one),
    (Request { ..three, eigenvalues: [-1, 1, 2] }, Solutions.exactly_one),
  )
  for code in 0..1000 {
    _ = drawn(request, solutions, [code / 100, code / 10 % 10, code % 10], code)
  }
}

test "a puzzle doesn't print its lock code as its right side" {
  lock = Request { ..two, eigenvalues: [1, 4] }
  (request, code): (Request, Vector) = each(
    (lock, [2, 4]),
    (Request { ..lock, max_entry: 99 }, [2, 4]),
    (two, [2, 4]),
    (Request { ..three, eigenvalues: [1, 2, 4] }, [2, -1, 3]),
  )
  for seed in 1..=100 {
    expect drawn(request, :exactly_one, code, seed).right_side() != code
  }
}

test "a right side may be a solution that's one number, or all zeros" {
  one = Request { rows: 1, columns: 1, max_entry: 9, determinant: 1 }
  expect drawn(one, :exactly_one, [3], seed: 1).augmented.rows == [[1, 3]]
  expect drawn(two, :exactly_one, [0, 0], seed: 1).right_side() == [0, 0]
}
