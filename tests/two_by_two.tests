// A 2 by 2 system with a chosen solution and a small limit has few ways to be drawn, so the search
// has to find them, and share them out among the seeds.
import tidymatrix { NotFound, Request, Solutions, Vector, draw_system }
import ./rules { check_system }
import ./samples { two }

// Counts how often each system comes on the seeds 1 to 100.
fn tally(request: Request, solutions: Solutions, chosen: Vector) -> Map<List<Vector>, Int> {
  var counts = Map<List<Vector>, Int>()
  for seed in 1..=100 {
    system = draw_system(request, solutions, seed, solution: chosen)
    check_system(request, solutions, system, chosen)
    counts.increment(system.augmented.rows)
  }

  counts
}

test "a class doesn't get the same equations" {
  (eigenvalues, chosen): (List<Int>, Vector) =
    each(([1, 5], [3, -1]), ([2, 5], [1, 3]), ([2, 5], [1, 2]), ([1, 4], [2, 4]))
  for _, count in tally(Request { ..two, eigenvalues }, :exactly_one, chosen) { expect count <= 40 }
}

test "a determinant is drawn when its right sides barely fit" {
  _ = tally(Request { ..two, determinant: 12 }, :exactly_one, [5, 5])
}

test "infinitely many solutions are drawn when no pivot of 1 would fit" {
  _ = tally(two, :infinitely_many, [1, 6])
}

test "the search gives up when only right sides of 0 would fit" {
  for seed in 1..=100 {
    expect draw_system(two, :infinitely_many, seed, solution: [5, 5]) fails NotFound { .. }
  }
}

test "the search gives up when only the solution itself would fit as a right side" {
  // [[8, -1, -1], [-7, 2, -7]] would print it.
  request = Request { ..two, eigenvalues: [1, 9] }
  expect draw_system(request, :exactly_one, seed: 1, solution: [-1, -7]) fails NotFound { .. }
}

test "a reduced form's pivot is 1 if enough systems have that" {
  for seed in 1..=100 {
    system = draw_system(two, :infinitely_many, seed, solution: [1, 2])
    expect system.simple_form.rows[0][0] == 1
  }
}

// Lists every system above rank 0 that meets the rules in NOTES.md, by trying all pairs of
// equations.
fn all_systems(request: Request, solutions: Solutions, chosen: Vector) -> List<List<Vector>> {
  limit = request.max_entry
  var equations = List<Vector>(), systems = List<List<Vector>>()
  for a in -limit..=limit {
    for b in -limit..=limit {
      side = a * chosen[0] + b * chosen[1]
      if a != 0 and b != 0 and side.abs() <= limit { equations.push([a, b, side]) }
    }
  }

  for first in equations {
    for second in equations {
      if meets_rules(first, second, request, solutions, chosen) { systems.push([first, second]) }
    }
  }

  systems
}

fn meets_rules(
  first: Vector,
  second: Vector,
  request: Request,
  solutions: Solutions,
  chosen: Vector,
) -> Bool {
  ([a, b, p], [c, d, q]) = (first, second) else panic("there are two unknowns")
  determinant = a * d - b * c
  has_properties = match (request.eigenvalues, request.determinant) {
    (some(values), _) => a + d == values[0] + values[1] and determinant == values[0] * values[1]
    (none, some(asked)) => determinant == asked
    (none, none) => determinant.abs() <= 10
  }

  has_properties
    and (determinant != 0) == (solutions == :exactly_one)
    and (request.max_entry < 4 or ((a, b) != (c, d) and (a, b) != (-c, -d)))
    and (chosen == [0, 0] or ((p, q) != (0, 0) and (p, q) != (chosen[0], chosen[1])))
}

test "the list of systems agrees with counts that were made apart from it" {
  (eigenvalues, chosen, count): (List<Int>, Vector, Int) =
    each(([1, 5], [3, -1], 10), ([2, 5], [1, 3], 9), ([2, 5], [1, 2], 18), ([1, 4], [2, 4], 6))
  expect all_systems(Request { ..two, eigenvalues }, :exactly_one, chosen).size == count
}

// Each seed draws a system if there is one, and none comes too often if there are six or more.
fn check_against_all(request: Request, solutions: Solutions, chosen: Vector) {
  systems = Set.of(all_systems(request, solutions, chosen))
  var counts = Map<List<Vector>, Int>()
  for seed in 1..=100 {
    system = draw_system(request, solutions, seed, solution: chosen) catch _ {
      expect systems.is_empty()
      return
    }

    rows = system.augmented.rows
    expect systems.has(rows)
    if not counts.has(rows) { check_system(request, solutions, system, chosen) }
    counts.increment(rows)
  }

  expect systems.size < 6 or counts.all((_, count) => count <= 40)
}

fn check_all_with_determinant(max_entry: Int, determinant: Int?, chosen: Vector) {
  solutions: Solutions = if determinant == 0 { :infinitely_many } else { :exactly_one }
  check_against_all(Request { ..two, max_entry, determinant }, solutions, chosen)
}

fn check_all_with_eigenvalues(max_entry: Int, eigenvalues: List<Int>, chosen: Vector) {
  solutions: Solutions = if eigenvalues.has(0) { :infinitely_many } else { :exactly_one }
  check_against_all(Request { ..two, max_entry, eigenvalues }, solutions, chosen)
}

test "every request up to a limit of 4 is drawn if it can be, and varies" {
  set_time_limit(120s)
  limit = each(1..=4)
  chosen: Vector = [each(0..=limit), each(-limit..=limit)]
  check_all_with_determinant(limit, none, chosen)
  for determinant in -2 * limit * limit..=2 * limit * limit {
    check_all_with_determinant(limit, determinant, chosen)
  }

  for first in -2 * limit..=2 * limit {
    for second in first..=2 * limit { check_all_with_eigenvalues(limit, [first, second], chosen) }
  }
}

type Limit = Int where 1 <= it <= 20
type Number = Int where -20 <= it <= 20

test "a request up to a limit of 20 is drawn if it can be, and varies" (
  limit: Limit,
  numbers: [Number; 2],
  determinant: i8?,
  eigenvalues: [Number; 2],
) {
  set_time_limit(120s)
  chosen = numbers.map(number => number % (limit + 1))
  check_all_with_determinant(limit, 0, chosen)
  check_all_with_determinant(limit, determinant.map(value => Int(value)), chosen)
  check_all_with_eigenvalues(limit, eigenvalues.map(value => value % (limit + 1)), chosen)
}
