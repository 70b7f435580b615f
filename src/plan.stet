// Refuses a contradictory request, and settles what a sound one leaves open. Nothing here is
// random.
import big { Integer }
import ./request { Contradiction, Request }

// Drawing takes a Plan, and only this module can make one.
pub type Plan {
  pub readonly rows: Int,
  pub readonly columns: Int,
  pub readonly max_entry: Int,
  pub readonly rank: Int,
  pub readonly determinant: Int?,
}

pub fn Plan.of(request: Request) -> Plan fails Contradiction {
  Request { rows, columns, max_entry, .. } = request
  if rows < 1 or columns < 1 { fail :size_below_one }
  if max_entry < 1 { fail :limit_below_one }

  if request.rank is some(asked) and not (0 <= asked <= min(rows, columns)) {
    fail :rank_out_of_range
  }

  var ranks = Ranks { low: request.rank else 0, high: request.rank else min(rows, columns) }
  if request.determinant is some(determinant) {
    if rows != columns { fail :not_square }
    allowed = if determinant == 0 { ranks.between(0, rows - 1) } else { ranks.between(rows, rows) }
    ranks = allowed else fail :determinant_against_rank
    if is_determinant_too_large(determinant, rows, max_entry) { fail :determinant_beyond_limit }
  }

  Plan { rows, columns, max_entry, rank: ranks.high, determinant: request.determinant }
}

// Whether the matrix is square, and has full rank.
pub fn Plan.is_invertible(self) -> Bool { @rank == @rows and @rank == @columns }

// The ranks that a request still allows, including both ends.
data Ranks { low: Int, high: Int }

// Returns those that are also from `low` to `high`, or none if there aren't any.
fn Ranks.between(self, low: Int, high: Int) -> Ranks? {
  both = Ranks { low: max(@low, low), high: min(@high, high) }
  if both.low <= both.high { both } else { none }
}

// By Hadamard's bound, a determinant is no larger than the product of the rows' lengths.
fn is_determinant_too_large(determinant: Int, size: Int, max_entry: Int) -> Bool {
  // The bound is past every Int by 64 rows, so a higher power would only cost time.
  squared(determinant).compare(squared(max_entry).mul_int(size).pow(min(size, 64))) > 0
}

fn squared(number: Int) -> Integer { Integer.from_int(number).pow(2) }
