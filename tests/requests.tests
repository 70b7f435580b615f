// Tries requests that nobody picked by hand.
import tidymatrix { NotFound, Request, Solutions, Vector, draw_matrix, draw_system }
import ../src/oracle
import ./rules { check_problem, check_system, solutions_of }

type Side = Int where 1 <= it <= 5
type Small = Int where -3 <= it <= 3

// Describes a matrix by its shape, rank and determinant, with the tightest limit.
fn request_met_by(rows: [Vector]) -> Request {
  largest = rows.flat_map(row => row.map(entry => entry.abs())).max() else panic("it has entries")
  var request = Request {
    rows: rows.size,
    columns: rows[0].size,
    max_entry: max(largest, 1),
    rank: oracle.rank_of(rows),
  }

  if request.rows == request.columns { request.determinant = oracle.determinant_of(rows).to_int() }
  request
}

// With no attempts, a request that's accepted ends in NotFound.
test "a request that some system meets is never refused" (
  height: Side,
  width: Side,
  entries: [[Small; 6]; 5],
) {
  augmented: List<Vector> = entries[..height].map(row => row[..width + 1].map(entry => Int(entry)))
  rows = augmented.map(row => copy row[..width])
  request = request_met_by(rows)
  expect draw_matrix(request, seed: 0, max_attempts: 0) fails NotFound { .. }
  solutions = solutions_of(rows, augmented)
  expect draw_system(request, solutions, seed: 0, max_attempts: 0) fails NotFound { .. }
}

test "the eigenvalues of a small 2 by 2 matrix are never refused" {
  (a, d) = (each(-3..=3), each(-3..=3))
  for b in -3..=3 {
    for c in -3..=3 {
      for value in -6..=6 {
        if (a - value) * (d - value) != b * c { continue }
        request = Request {
          ..request_met_by([[a, b], [c, d]]),
          eigenvalues: [value, a + d - value],
        }

        expect draw_matrix(request, seed: 0, max_attempts: 0) fails NotFound { .. }
      }
    }
  }
}

// The other tests say which requests have to succeed. Here a failure is fine, and a panic isn't.
fn check_whatever_is_drawn(request: Request, solutions: Solutions, seed: Int) {
  problem = draw_matrix(request, seed, max_attempts: 30) catch _ { return }
  check_problem(request, problem)
  system = draw_system(request, solutions, seed, max_attempts: 30) catch _ { return }
  check_system(request, solutions, system)
}

test "whatever is drawn for a rank keeps every rule" (
  rows: Side,
  columns: Side,
  max_entry: Int,
  rank: Small?,
  solutions: Solutions,
  seed: Int,
) {
  check_whatever_is_drawn(Request { rows, columns, max_entry, rank }, solutions, seed)
}

test "whatever is drawn for a determinant keeps every rule" (
  size: Side,
  max_entry: Int,
  determinant: Int,
  solutions: Solutions,
  seed: Int,
) {
  request = Request { rows: size, columns: size, max_entry, determinant }
  check_whatever_is_drawn(request, solutions, seed)
}

test "whatever is drawn for eigenvalues keeps every rule" (
  size: Side,
  max_entry: Int,
  values: [Int; 5],
  solutions: Solutions,
  seed: Int,
) {
  request = Request { rows: size, columns: size, max_entry, eigenvalues: copy values[..size] }
  check_whatever_is_drawn(request, solutions, seed)
}
