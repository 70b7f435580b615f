// Tries requests that nobody picked by hand.
import tidymatrix {
  Contradiction, NotFound, Request, Solutions, Vector, default_attempts, draw_matrix, draw_system,
}
import ../src/oracle
import ./refusals { reasons_against }
import ./rules { check_problem, check_system, solutions_of }
import ./samples { Side, Small }

// Describes a matrix by its shape, rank and determinant, with the tightest limit.
fn request_met_by(rows: [Vector]) -> Request {
  largest = rows.flat_map(row => row.map(entry => entry.abs())).max() else panic("it has entries")
  var request = Request {
    rows: rows.size,
    columns: rows[0].size,
    max_entry: max(largest, 1),
    rank: oracle.rank_of(rows),
  }

  if request.rows == request.columns { request.determinant = oracle.determinant_of(rows).to_int() }
  request
}

// With no attempts, a request that's accepted ends in NotFound.
test "a request that some system meets is never refused" (
  height: Side,
  width: Side,
  entries: [[Small; 6]; 5],
) {
  augmented: List<Vector> = entries[..height].map(row => row[..width + 1].map(entry => Int(entry)))
  rows = augmented.map(row => copy row[..width])
  request = request_met_by(rows)
  expect draw_matrix(request, seed: 0, max_attempts: 0) fails NotFound { .. }
  solutions = solutions_of(rows, augmented)
  expect draw_system(request, solutions, seed: 0, max_attempts: 0) fails NotFound { .. }
}

test "a solution that some system has is never refused" (
  height: Side,
  width: Side,
  entries: [[Small; 5]; 5],
  numbers: [Small; 5],
) {
  solution = numbers[..width].map(number => Int(number))
  rows: List<Vector> = entries[..height].map(row => row[..width].map(entry => Int(entry)))
  right_side = oracle.product(rows, solution).map(sum => sum.to_int() else panic("it's small"))
  augmented = List.filled_by(height, at => rows[at] + [right_side[at]])
  max_entry = request_met_by(augmented + [solution + [0]]).max_entry
  request = Request { ..request_met_by(rows), max_entry }
  expect draw_system(
    request,
    solutions_of(rows, augmented),
    seed: 0,
    max_attempts: 0,
    solution,
  ) fails NotFound { .. }
}

test "the eigenvalues of a small 2 by 2 matrix are never refused" {
  (a, d) = (each(-3..=3), each(-3..=3))
  for b in -3..=3 {
    for c in -3..=3 {
      for value in -6..=6 {
        if (a - value) * (d - value) != b * c { continue }
        request = Request {
          ..request_met_by([[a, b], [c, d]]),
          eigenvalues: [value, a + d - value],
        }

        expect draw_matrix(request, seed: 0, max_attempts: 0) fails NotFound { .. }
      }
    }
  }
}

// Checks that the matrix's own properties are accepted, alone and with each kind of right side.
fn check_not_refused(rows: [Vector], eigenvalues: [Int]) {
  full = Request { ..request_met_by(rows), eigenvalues }
  for request in [full, Request { ..full, rank: none, determinant: none }] {
    expect draw_matrix(request, seed: 0, max_attempts: 0) fails NotFound { .. }
  }

  for marked in 0..=rows.size {
    augmented = List.filled_by(rows.size, at => rows[at] + [Int(at == marked)])
    solutions = solutions_of(rows, augmented)
    expect draw_system(full, solutions, seed: 0, max_attempts: 0) fails NotFound { .. }
  }
}

// Returns the roots of a 3 by 3 matrix's characteristic polynomial, if they're all from -3 to 3.
fn small_eigenvalues(rows: [Vector]) -> List<Int>? {
  [[a, b, c], [d, e, f], [g, h, i]] = rows else panic("the matrix is 3 by 3")
  minors = a * e - b * d + a * i - c * g + e * i - f * h
  determinant = a * (e * i - f * h) - b * (d * i - f * g) + c * (d * h - e * g)
  for x in -3..=3 {
    for y in x..=3 {
      z = a + e + i - x - y
      if x * y + y * z + z * x == minors and x * y * z == determinant { return [x, y, z] }
    }
  }

  none
}

test "no 3 by 3 matrix of signs and zeros has its properties refused" {
  first: Vector = [each(-1..=1), each(-1..=1), each(-1..=1)]
  others: List<Vector> = List.filled_by(27, code => [code % 3 - 1, code / 3 % 3 - 1, code / 9 - 1])
  for second in others {
    for third in others {
      rows: List<Vector> = [first, second, third]
      expect draw_matrix(request_met_by(rows), seed: 0, max_attempts: 0) fails NotFound { .. }
      if small_eigenvalues(rows) is some(values) { check_not_refused(rows, values) }
    }
  }
}

type LineOfFive = Int where 0 <= it < 5
type Additions = List<(LineOfFive, LineOfFive, Bool)> where it.size <= 6

test "the eigenvalues of a disguised triangular matrix are never refused" (
  size: Side,
  entries: [[Small; 5]; 5],
  additions: Additions,
) {
  var rows = List.filled_by(size, at => List.filled(at, 0) + entries[at][at..size].map(x => Int(x)))
  values = List.filled_by(size, at => rows[at][at])
  for (target, source, is_positive) in additions {
    if target == source or max(target, source) >= size { continue }
    sign = if is_positive { 1 } else { -1 }
    for at in 0..size { rows[target][at] += sign * rows[source][at] }
    for edit row in rows { row[source] -= sign * row[target] }
  }

  check_not_refused(rows, values)
}

test "matrices that reach the bounds on determinants and eigenvalues aren't refused" {
  (root, entry) = (each(2, 4), each(1, 3, -3))
  size = root * root

  // Sylvester's matrix has the largest determinant, and the largest eigenvalues that cancel.
  sylvester = List.filled_by(size, row => {
    List.filled_by(size, column => if (row & column).count_ones() % 2 == 0 {
      entry
    } else {
      -entry
    })
  })

  check_not_refused(sylvester, List.filled_by(size, at => entry * root * (at % 2 * 2 - 1)))

  // A constant matrix has the largest single eigenvalue.
  constant = List.filled(size, List.filled(size, entry))
  check_not_refused(constant, List.filled(size - 1, 0) + [size * entry])
}

// A contradictory request has to be refused, for a true reason. Any other has to give a problem
// that keeps every rule, unless its limit is tight and the search gives up.
fn check_outcome(request: Request, solutions: Solutions?, seed: Int, chosen: Vector? = none) {
  reasons = reasons_against(request, solutions, chosen)
  max_attempts = if has_room(request, chosen) { default_attempts } else { 30 }
  draw_and_check(request, solutions, seed, max_attempts, chosen) catch error {
    match error {
      Contradiction(reason) => expect reasons.has(reason)
      NotFound(_) => expect reasons.is_empty() and not has_room(request, chosen)
    }

    return
  }

  expect reasons.is_empty()
}

fn draw_and_check(
  request: Request,
  solutions: Solutions?,
  seed: Int,
  max_attempts: Size,
  chosen: Vector?,
) {
  if solutions is some(count) {
    check_system(request, count, draw_system(request, count, seed, max_attempts, chosen), chosen)
  } else {
    check_problem(request, draw_matrix(request, seed, max_attempts))
  }
}

// Whether the limit is at least 9, and three times the determinant and each eigenvalue. A chosen
// solution multiplies all that by the size of its largest number.
fn has_room(request: Request, chosen: Vector?) -> Bool {
  var largest: i128 = 1
  for value in chosen else [] { largest = max(largest, i128(value).abs()) }
  sizes = (request.eigenvalues else []) + [request.determinant else 0, 3]
  sizes.all(size => 3 * i128(size).abs() <= request.max_entry / largest)
}

fn check_whatever_is_drawn(request: Request, solutions: Solutions, seed: Int) {
  check_outcome(request, none, seed)
  check_outcome(request, solutions, seed)
}

test "whatever is drawn for a rank keeps every rule" (
  rows: Side,
  columns: Side,
  max_entry: Int,
  rank: Small?,
  solutions: Solutions,
  seed: Int,
) {
  check_whatever_is_drawn(Request { rows, columns, max_entry, rank }, solutions, seed)
}

test "whatever is drawn for a determinant keeps every rule" (
  size: Side,
  max_entry: Int,
  determinant: Int,
  solutions: Solutions,
  seed: Int,
) {
  request = Request { rows: size, columns: size, max_entry, determinant }
  check_whatever_is_drawn(request, solutions, seed)
}

test "whatever is drawn for eigenvalues keeps every rule" (
  size: Side,
  max_entry: Int,
  values: [Int; 5],
  solutions: Solutions,
  seed: Int,
) {
  request = Request { rows: size, columns: size, max_entry, eigenvalues: copy values[..size] }
  check_whatever_is_drawn(request, solutions, seed)
}

type ClassroomLimit = Int where 9 <= it <= 99

// Eigenvalues of any size seldom fit their limit, or repeat.
test "small eigenvalues are drawn with any rank that they allow" (
  size: Side,
  max_entry: ClassroomLimit,
  values: [Small; 5],
  solutions: Solutions,
  seed: Int,
) {
  eigenvalues = values[..size].map(value => Int(value))
  for rank in 0..=size {
    request = Request { rows: size, columns: size, max_entry, rank, eigenvalues }
    check_whatever_is_drawn(request, solutions, seed)
  }
}

test "every mix of small properties is drawn, or refused for a true reason" {
  (rows, columns, max_entry) = (each(0..=3), each(0..=3), each(0, 1, 9))
  ranks: List<Int?> = [none, -1, 0, 1, 2, 3]
  determinants: List<Int?> = [none, 0, -2, 3]
  spectra: List<List<Int>?> = [none, [], [0], [-2], [0, 0], [1, -2], [0, 3, 0], [1, 1, 3]]
  counts: List<Solutions?> = [none, :exactly_one, :infinitely_many, :no_solution]
  lists: List<Vector> = [[], [1], [0, 0], [-1, 1], [1, 0, -1], [1, 10, 1]]
  for rank in ranks {
    for determinant in determinants {
      for eigenvalues in spectra {
        request = Request { rows, columns, max_entry, rank, determinant, eigenvalues }
        for solutions in counts { check_outcome(request, solutions, seed: 1) }
        for chosen in lists { check_with_each_count(request, chosen, seed: 1) }
      }
    }
  }
}

fn check_with_each_count(request: Request, chosen: Vector, seed: Int) {
  for solutions in Solutions.all { check_outcome(request, solutions, seed, chosen) }
}

test "whatever is drawn for a small chosen solution keeps every rule" (
  rows: Side,
  columns: Side,
  max_entry: ClassroomLimit,
  determinant: Small,
  values: [Small; 5],
  numbers: [Small; 5],
  seed: Int,
) {
  chosen = numbers[..columns].map(number => Int(number))
  square = Request { rows: columns, columns, max_entry }
  eigenvalues = values[..columns].map(value => Int(value))
  check_with_each_count(Request { ..square, determinant }, chosen, seed)
  for rank in 0..=columns {
    check_with_each_count(Request { ..square, rows, rank }, chosen, seed)
    check_with_each_count(Request { ..square, rank, eigenvalues }, chosen, seed)
  }
}

test "a chosen solution of any size is drawn, refused or missed, and never overflows" (
  rows: Side,
  columns: Side,
  max_entry: Int,
  determinant: Int,
  values: [Int; 5],
  numbers: [Int; 5],
  seed: Int,
) {
  chosen = copy numbers[..columns]
  square = Request { rows: columns, columns, max_entry: each(max_entry, Int.max_value()) }
  check_with_each_count(Request { ..square, rows }, chosen, seed)
  check_with_each_count(Request { ..square, determinant }, chosen, seed)
  check_with_each_count(Request { ..square, eigenvalues: copy values[..columns] }, chosen, seed)
}
