// A slow model of which requests contradict themselves, with none of the package's own helpers.
import big { Integer }
import tidymatrix { Contradiction, Request, Solutions, Vector }

// Returns every reason that would be true of the request. It's sound if there are none.
pub fn reasons_against(
  request: Request,
  solutions: Solutions?,
  chosen: Vector?,
) -> List<Contradiction> {
  Request { rows, columns, max_entry, rank, determinant, eigenvalues } = request
  var reasons = List<Contradiction>()
  if rows < 1 or columns < 1 { reasons.push(:size_below_one) }
  if max_entry < 1 { reasons.push(:limit_below_one) }
  if rank is some(asked) and (asked < 0 or asked > rows or asked > columns) {
    reasons.push(:rank_out_of_range)
  }

  if rows != columns and (determinant is not none or eigenvalues is not none) {
    reasons.push(:not_square)
  }

  if eigenvalues is some(values) and values.size != rows { reasons.push(:eigenvalues_against_size) }
  if not reasons.is_empty() { return reasons }

  reasons_about_rank(request, solutions)
    + reasons_about_values(request)
    + reasons_about_chosen(request, solutions, chosen)
}

fn reasons_about_chosen(
  request: Request,
  solutions: Solutions?,
  chosen: Vector?,
) -> List<Contradiction> {
  var reasons = List<Contradiction>()
  numbers = chosen else return reasons
  if solutions == :no_solution { reasons.push(:solution_against_no_solution) }
  if numbers.size != request.columns { reasons.push(:solution_against_size) }
  if numbers.any(number => i128(number).abs() > request.max_entry) {
    reasons.push(:solution_beyond_limit)
  }

  reasons
}

// Tries each rank in turn, and blames the property that rules out the last of them.
fn reasons_about_rank(request: Request, solutions: Solutions?) -> List<Contradiction> {
  Request { rows, columns, .. } = request
  var ranks = List.filled_by(min(rows, columns) + 1, rank => Int(rank))
  if request.rank is some(asked) { ranks = [asked] }
  if request.determinant is some(determinant) {
    ranks.retain(rank => (rank == rows) == (determinant != 0))
    if ranks.is_empty() { return [:determinant_against_rank] }
  }

  if request.eigenvalues is some(values) {
    nonzero = values.count(value => value != 0)
    ranks.retain(rank => rank >= nonzero and (rank == rows) == (nonzero == rows))
    if ranks.is_empty() { return [:eigenvalues_against_rank] }
  }

  if solutions == :exactly_one { ranks.retain(rank => rank == columns) }
  if solutions == :infinitely_many { ranks.retain(rank => rank != columns) }
  if solutions == :no_solution { ranks.retain(rank => rank != rows) }
  if ranks.is_empty() { [:solutions_against_rank] } else { [] }
}

fn reasons_about_values(request: Request) -> List<Contradiction> {
  var reasons = List<Contradiction>()
  limit = Integer.from_int(request.max_entry)
  longest_row_squared = limit.mul(limit).mul_int(request.rows)
  if request.determinant is some(asked)
      and Integer.from_int(asked).pow(2).compare(longest_row_squared.pow(request.rows)) > 0 {
    reasons.push(:determinant_beyond_limit)
  }

  values = request.eigenvalues else return reasons
  var product = Integer.from_int(1), sum = Integer.from_int(0), squares = Integer.from_int(0)
  for value in values {
    product = product.mul_int(value)
    sum = sum.add_int(value)
    squares = squares.add(Integer.from_int(value).mul_int(value))
  }

  if request.determinant is some(asked) and product.to_int() != asked {
    reasons.push(:eigenvalues_against_determinant)
  }

  if sum.abs().compare(limit.mul_int(request.rows)) > 0
      or squares.compare(longest_row_squared.mul_int(request.rows)) > 0 {
    reasons.push(:eigenvalues_beyond_limit)
  }

  reasons
}
