// What a caller asks for, and the reasons why no matrix could meet a request.
import ./algebra/product { product }

pub data Request {
  rows: Int,
  // In a system, this is the number of unknowns.
  columns: Int,
  // Every entry is from -max_entry to max_entry.
  max_entry: Int,
  rank: Int? = none,
  determinant: Int? = none,
  // All of them, in any order, with each repeated as often as it occurs.
  eigenvalues: List<Int>? = none,
}

// How many solutions a system has, counting fractions too.
pub type Solutions = exactly_one | infinitely_many | no_solution

pub type Contradiction =
  | size_below_one
  | limit_below_one
  | rank_out_of_range
  | not_square
  | determinant_against_rank
  | determinant_beyond_limit
  | eigenvalues_against_size
  | eigenvalues_against_rank
  | eigenvalues_against_determinant
  | eigenvalues_beyond_limit
  | solutions_against_rank
  | solution_against_no_solution
  | solution_against_size
  | solution_beyond_limit

pub Contradiction is Shown {
  fn text(self) -> Text {
    match self {
      :size_below_one => "a matrix needs at least one row and one column"
      :limit_below_one => "max_entry has to be at least 1"
      :rank_out_of_range => "the rank has to be from 0 to the smaller of the rows and the columns"
      :not_square => "only a square matrix has a determinant or eigenvalues"
      :determinant_against_rank => "the determinant is 0 exactly when the rank isn't full"
      :determinant_beyond_limit => "entries within max_entry can't make so large a determinant"
      :eigenvalues_against_size => "there have to be as many eigenvalues as rows, counting repeats"
      :eigenvalues_against_rank => "the rank doesn't fit the number of eigenvalues that are 0"
      :eigenvalues_against_determinant => "the eigenvalues have to multiply to the determinant"
      :eigenvalues_beyond_limit => "entries within max_entry can't make such large eigenvalues"
      :solutions_against_rank => "no system of this shape and rank has that many solutions"
      :solution_against_no_solution => "a system with no solution can't have a chosen one"
      :solution_against_size => "a solution has to have one number for each unknown"
      :solution_beyond_limit => "every number in a solution has to be within max_entry"
    }
  }
}

// What linear algebra asks of the rank of any matrix that meets the request.
pub spec fn allows_rank(request: Request, solutions: Solutions?, rank: Int) -> Bool {
  fits_shape = 0 <= rank <= request.rows and rank <= request.columns
  fits_rank = request.rank is none or (request.rank is some(asked) and asked == rank)
  is_singular = rank < request.rows
  fits_determinant = request.determinant is none or (request.determinant == 0) == is_singular
  fits_eigenvalues = match request.eigenvalues {
    some(values) => values.has(0) == is_singular and rank >= values.count(value => value != 0)
    none => true
  }

  fits_solutions = match solutions {
    some(:exactly_one) => rank == request.columns
    some(:infinitely_many) => rank < request.columns
    some(:no_solution) => rank < request.rows
    none => true
  }

  fits_shape and fits_rank and fits_determinant and fits_eigenvalues and fits_solutions
}

// Below rank 2 every row is a giveaway, so only the request itself may bring the rank that low.
pub spec fn is_high_enough(rank: Int, request: Request, solutions: Solutions?) -> Bool {
  rank >= 2 or every other: Int { other <= rank or not allows_rank(request, solutions, other) }
}

// No reason to refuse the request is true of it.
pub spec fn is_consistent(request: Request, solutions: Solutions?, chosen: List<Int>?) -> Bool {
  every reason: Contradiction { not is_true_reason(reason, request, solutions, chosen) }
}

// What each reason for a refusal says about the request, and about any solution that was chosen.
pub spec fn is_true_reason(
  reason: Contradiction,
  request: Request,
  solutions: Solutions?,
  chosen: List<Int>?,
) -> Bool {
  Request { rows, columns, max_entry, determinant, eigenvalues, .. } = request
  match reason {
    :size_below_one => rows < 1 or columns < 1
    :limit_below_one => max_entry < 1
    :not_square => rows != columns and (determinant is not none or eigenvalues is not none)
    :eigenvalues_against_size => eigenvalues is some(values) and values.size != rows
    :eigenvalues_against_determinant =>
      eigenvalues is some(values) and determinant is some(asked) and product(values) != asked
    :determinant_beyond_limit =>
      determinant is some(asked) and rows >= 1 and not meets_hadamard(asked, rows, max_entry)
    :eigenvalues_beyond_limit => eigenvalues is some(values) and not meets_schur(values, max_entry)
    :solution_against_no_solution => chosen is not none and solutions == :no_solution
    :solution_against_size => chosen is some(numbers) and numbers.size != columns
    :solution_beyond_limit => chosen is some(numbers)
      and any number in numbers { number < -max_entry or number > max_entry }

    // Each of the rest blames the property that rules out the last rank.
    :rank_out_of_range => request.rank is not none and not allows_a_rank(up_to_rank(request), none)
    :determinant_against_rank => allows_a_rank(up_to_rank(request), none)
      and not allows_a_rank(up_to_determinant(request), none)
    :eigenvalues_against_rank =>
      allows_a_rank(up_to_determinant(request), none) and not allows_a_rank(request, none)
    :solutions_against_rank =>
      allows_a_rank(request, none) and not allows_a_rank(request, solutions)
  }
}

pub spec fn up_to_rank(request: Request) -> Request {
  Request { ..request, determinant: none, eigenvalues: none }
}

pub spec fn up_to_determinant(request: Request) -> Request {
  Request { ..request, eigenvalues: none }
}

spec fn allows_a_rank(request: Request, solutions: Solutions?) -> Bool {
  any rank: Int { allows_rank(request, solutions, rank) }
}

// Hadamard's bound: a determinant's square is at most the product of the rows' squared lengths.
pub spec fn meets_hadamard(determinant: Int, size: Int, limit: Int) -> Bool {
  opaque
  determinant * determinant <= (limit * limit * size).power(size)
}

// Eigenvalues add up to the diagonal's sum, and by Schur's bound, their squares add up to at most
// the entries' squares.
pub spec fn meets_schur(values: [Int], limit: Int) -> Bool {
  most = values.size * limit
  -most <= values.sum() <= most and values.sum(value => value * value) <= most * most
}
