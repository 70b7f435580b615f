// Refuses a contradictory request, and settles what a sound one leaves open. Nothing here is
// random.
import big { Integer }
import ./matrix { Vector, are_within }
import ./request {
  Contradiction, Request, Solutions, allows_rank, is_consistent, is_high_enough, is_true_reason,
  meets_hadamard, meets_schur, up_to_determinant, up_to_rank,
}
import ./spectrum { product_of }

// Drawing takes a Plan, and only this module can make one.
pub type Plan {
  pub readonly rows: Int,
  pub readonly columns: Int,
  pub readonly max_entry: Int,
  pub readonly rank: Int,
  pub readonly determinant: Int?,
  pub readonly eigenvalues: List<Int>?,
  // This is none for a matrix that has no right side.
  pub readonly solutions: Solutions?,
  // The solution that the system has to come with, if the caller chose one.
  pub readonly chosen: Vector?,
}
  claim @rows >= 1 and @columns >= 1

pub fn Plan.of(request: Request, solutions: Solutions? = none, chosen: Vector? = none) -> Plan
    fails Contradiction {
  claim if succeeds { allows_rank(request, solutions, result.rank) }
  claim if succeeds { is_high_enough(result.rank, request, solutions) }

  // A request is refused exactly when there's a reason to, and the reason that's given is true.
  claim succeeds == is_consistent(request, solutions, chosen)
  claim if fails Contradiction(reason) { is_true_reason(reason, request, solutions, chosen) }

  // The rank is only blamed if there's none that would do.
  claim if fails :rank_out_of_range
      or fails :determinant_against_rank
      or fails :eigenvalues_against_rank
      or fails :solutions_against_rank {
    every candidate: Int { not allows_rank(request, solutions, candidate) }
  }

  Request { rows, columns, max_entry, determinant, eigenvalues, .. } = request
  check_shape(request)
  ranks = allowed_ranks(request, solutions)

  // A rank that fits the whole request fits each part of it, so no part is to blame.
  prove allows_rank(request, solutions, ranks.low) and allows_rank(request, none, ranks.low)
  prove allows_rank(up_to_determinant(request), none, ranks.low)  // Nor is the determinant.
  if eigenvalues is some(values) {
    if determinant is some(asked) and not product_of(values).sub_int(asked).is_zero() {
      fail :eigenvalues_against_determinant
    }

    if are_eigenvalues_too_large(values, max_entry) { fail :eigenvalues_beyond_limit }
  }

  if determinant is some(asked) and is_determinant_too_large(asked, rows, max_entry) {
    fail :determinant_beyond_limit
  }

  if chosen is some(numbers) { check_chosen(numbers, request, solutions) }

  // Beside other eigenvalues, a low rank gives 0 more eigenvectors. Below 2 it forces giveaways.
  is_low_better = eigenvalues is some(values) and values.any(value => value != 0)
  rank = if is_low_better { max(ranks.low, min(2, ranks.high)) } else { ranks.high }
  Plan { rows, columns, max_entry, rank, determinant, eigenvalues, solutions, chosen }
}

fn check_shape(request: Request) fails Contradiction {
  Request { rows, columns, .. } = request
  if rows < 1 or columns < 1 { fail :size_below_one }
  if request.max_entry < 1 { fail :limit_below_one }
  if request.rank is some(rank) and not (0 <= rank <= min(rows, columns)) {
    fail :rank_out_of_range
  }

  needs_square = request.determinant is not none or request.eigenvalues is not none
  if needs_square and rows != columns { fail :not_square }
  if request.eigenvalues is some(values) and values.size != rows { fail :eigenvalues_against_size }
}

fn check_chosen(chosen: [Int], request: Request, solutions: Solutions?) fails Contradiction {
  if solutions == :no_solution { fail :solution_against_no_solution }
  if chosen.size != request.columns { fail :solution_against_size }
  if not are_within(chosen, request.max_entry) { fail :solution_beyond_limit }
}

fn allowed_ranks(request: Request, solutions: Solutions?) -> Ranks fails Contradiction {
  proved require request.rows >= 1, request.columns >= 1
  proved require if request.rank is some(asked) { 0 <= asked <= min(request.rows, request.columns) }
  proved require request.rows == request.columns
    or (request.determinant is none and request.eigenvalues is none)
  proved require if request.eigenvalues is some(values) { values.size == request.rows }
  claim if fails Contradiction(reason) { is_true_reason(reason, request, solutions, none) }

  Request { rows, columns, .. } = request
  var ranks = Ranks { low: request.rank else 0, high: request.rank else min(rows, columns) }

  // Before each property is applied, some rank is still left. So one that leaves none is to blame.
  prove allows_rank(up_to_rank(request), none, ranks.low)
  if request.determinant is some(determinant) {
    allowed = if determinant == 0 { ranks.between(0, rows - 1) } else { ranks.between(rows, rows) }
    ranks = allowed else fail :determinant_against_rank
  }

  prove allows_rank(up_to_determinant(request), none, ranks.low)
  if request.eigenvalues is some(values) {
    zeros = values.count(value => value == 0)
    if request.determinant is some(determinant) and (determinant == 0) != (zeros > 0) {
      fail :eigenvalues_against_determinant
    }

    // The rank drops by one for each eigenvector of 0, which has from one to its multiplicity.
    ranks = ranks.between(rows - zeros, rows - min(zeros, 1)) else fail :eigenvalues_against_rank
  }

  prove allows_rank(request, none, ranks.low)
  count = solutions else return ranks
  allowed = match count {
    :exactly_one => ranks.between(columns, columns)
    :infinitely_many => ranks.between(0, columns - 1)
    :no_solution => ranks.between(0, rows - 1)
  }

  allowed else fail :solutions_against_rank
}

// Returns what was asked for, with the rank settled.
pub fn Plan.request(self) -> Request {
  Plan { rows, columns, max_entry, rank, determinant, eigenvalues, .. } = self
  Request { rows, columns, max_entry, rank, determinant, eigenvalues }
}

// Whether the matrix is square, and has full rank.
pub fn Plan.is_invertible(self) -> Bool { @rank == @rows and @rank == @columns }

// The ranks that a request still allows, including both ends.
data Ranks { low: Int, high: Int }

// Returns those that are also from `low` to `high`, or none if there aren't any.
fn Ranks.between(self, low: Int, high: Int) -> Ranks? {
  both = Ranks { low: max(@low, low), high: min(@high, high) }
  if both.low <= both.high { both } else { none }
}

// By Hadamard's bound, a determinant is no larger than the product of the rows' lengths.
fn is_determinant_too_large(determinant: Int, size: Int, max_entry: Int) -> Bool {
  proved require size >= 1, max_entry >= 1
  claim result == not meets_hadamard(determinant, size, max_entry)

  longest_row_squared = squared(max_entry).mul_int(size)

  // The bound is past every Int by 64 rows, so a higher power would only cost time.
  proof high_powers_are_alike(determinant, size, max_entry, longest_row_squared.value())
  squared(determinant).compare(longest_row_squared.pow(min(size, 64))) > 0
}

proof fn high_powers_are_alike(determinant: Int, size: Int, limit: Int, base: Int) {
  require Int.min_value() <= determinant <= Int.max_value(), size >= 1, limit >= 1
  require base == limit * limit * size
  claim meets_hadamard(determinant, size, limit)
    == (determinant * determinant <= base.power(min(size, 64)))

  if size > 64 {
    power_grows_with_base(64, base, 64)
    power_grows_with_exponent(base, 64, size)
  }
}

// Eigenvalues add up to the diagonal's sum. By Schur's bound, their squares add up to no more than
// the entries' squares do.
fn are_eigenvalues_too_large(values: [Int], max_entry: Int) -> Bool {
  claim result == not meets_schur(values, max_entry)

  var sum = Integer.from_int(0), squares = Integer.from_int(0)
  for at, value in values {
    invariant sum.value() == values[..at].sum()
    invariant squares.value() == values[..at].sum(each => each * each)

    sum = sum.add_int(value)
    squares = squares.add(squared(value))
  }

  bound = Integer.from_int(max_entry).mul_int(values.size)
  sum.abs().compare(bound) > 0 or squares.compare(bound.pow(2)) > 0
}

fn squared(number: Int) -> Integer {
  claim result.value() == number * number

  Integer.from_int(number).pow(2)
}
