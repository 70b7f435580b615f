// The rules in NOTES.md, checked from the outside with none of the package's own helpers.
import big { Integer }
import tidymatrix { Answer, Problem, Request, Solutions, Step, System, Vector }
import ../src/oracle

pub fn check_problem(request: Request, problem: Problem) {
  check_matrix(request, problem.matrix.rows, problem.answer)
  check_origin(
    request, problem.simple_form.rows, problem.steps, problem.matrix.rows, problem.answer,
  )
  expect problem.matrix.undo(problem.steps) == problem.simple_form
  expect problem.simple_form.apply(problem.steps) == problem.matrix
}

pub fn check_system(
  request: Request,
  solutions: Solutions,
  system: System,
  chosen: Vector? = none,
) {
  rows = system.coefficients().rows
  right_side = system.right_side()
  check_matrix(request, rows, system.answer)
  expect right_side.all(entry => -request.max_entry <= entry <= request.max_entry)
  is_zeros_chosen = chosen == List.filled(request.columns, 0)
  expect system.answer.rank == 0 or is_zeros_chosen or right_side.any(entry => entry != 0)
  expect is_zeros_chosen or request.columns == 1 or chosen != right_side
  for at, row in rows { expect system.augmented.rows[at] == row + [right_side[at]] }
  form = system.simple_form.rows.map(row => copy row[..request.columns])
  needs_unit_pivots = chosen is none or request.rows != 2 or request.columns != 2
  check_origin(request, form, system.steps, rows, system.answer, needs_unit_pivots)
  expect system.augmented.undo(system.steps) == system.simple_form
  expect system.simple_form.apply(system.steps) == system.augmented

  expect solutions_of(rows, system.augmented.rows) == solutions
  expect (system.solution is none) == (solutions == :no_solution)
  expect chosen is none or system.solution == chosen
  if system.solution is some(solution) {
    check_vectors(request, [solution])
    if request.eigenvalues is none and chosen is none {
      expect solution[system.answer.rank..].all(free => free == 0)
    }

    expect oracle.product(rows, solution) == right_side.map(entry => Integer.from_int(entry))
  }
}

// This is the Rouché-Capelli theorem.
pub fn solutions_of(coefficients: [Vector], augmented: [Vector]) -> Solutions {
  rank = oracle.rank_of(coefficients)
  if oracle.rank_of(augmented) > rank { return :no_solution }
  if rank == coefficients[0].size { :exactly_one } else { :infinitely_many }
}

fn check_matrix(request: Request, rows: [Vector], answer: Answer) {
  expect rows.size == request.rows
  check_vectors(request, rows)
  check_rank(request, rows, answer)
  check_determinant(request, rows, answer)
  check_eigenvalues(request, rows, answer)
  check_no_giveaways(request, rows, answer.rank)
}

fn check_vectors(request: Request, vectors: [Vector]) {
  for vector in vectors {
    expect vector.size == request.columns
    expect vector.all(entry => -request.max_entry <= entry <= request.max_entry)
  }
}

fn check_rank(request: Request, rows: [Vector], answer: Answer) {
  expect answer.rank == oracle.rank_of(rows)
  expect request.rank is none or request.rank == answer.rank
  expect answer.null_space.size == request.columns - answer.rank
  check_basis(request, rows, answer.null_space, stretch: 0)
}

fn check_determinant(request: Request, rows: [Vector], answer: Answer) {
  if request.rows == request.columns {
    expect answer.determinant == oracle.determinant_of(rows)
  } else {
    expect answer.determinant is none
  }

  if request.determinant is some(asked) { expect answer.determinant == Integer.from_int(asked) }
}

fn check_eigenvalues(request: Request, rows: [Vector], answer: Answer) {
  values = answer.eigenspaces.flat_map(space => List.filled(space.multiplicity, space.value))
  expect values == (request.eigenvalues else []).sorted()

  // Two monic polynomials of degree n are the same if they agree in n places.
  for shift in 0..values.size {
    var product = Integer.from_int(1)
    for value in values {
      product = product.mul(Integer.from_int(value).sub_int(shift))
    }

    expect oracle.shifted(rows, shift).determinant == product
  }

  for space in answer.eigenspaces {
    expect space.vectors.size == rows.size - oracle.shifted(rows, space.value).rank
    check_basis(request, rows, space.vectors, stretch: space.value)
  }
}

// The vectors are independent, and the matrix stretches each of them by this factor.
fn check_basis(request: Request, rows: [Vector], vectors: [Vector], stretch: Int) {
  check_vectors(request, vectors)
  expect oracle.rank_of(vectors) == vectors.size
  for vector in vectors {
    for row, entry in oracle.product(rows, vector) {
      expect entry == Integer.from_int(stretch).mul_int(if stretch == 0 { 0 } else { vector[row] })
    }
  }
}

fn check_no_giveaways(request: Request, rows: [Vector], rank: Int) {
  if rank == 0 { return }
  for at, row in rows {
    expect row.count(entry => entry != 0) >= if row.size == 1 { 1 } else { 2 }
    for other in rows[..at] {
      if rank > 1 { expect oracle.rank_of([row, other]) == 2 }
      if request.max_entry >= 2 * rows.size {
        expect other != row and other != row.map(entry => -entry)
      }
    }
  }
}

// The simple form really is simple, and the steps are of the kind that keeps its answer.
fn check_origin(
  request: Request,
  form: [Vector],
  steps: [Step],
  rows: [Vector],
  answer: Answer,
  needs_unit_pivots: Bool = true,
) {
  if request.eigenvalues is some(values) {
    check_triangular(form)
    expect List.filled_by(form.size, at => form[at][at]).sorted() == values.sorted()
  } else {
    expect steps.all(step => step is :rows(_))
    if answer.rank == request.rows and answer.rank == request.columns {
      check_triangular(form)
      if request.determinant is none { expect answer.determinant?.to_int() is some(-10..=10) }
    } else {
      check_reduced(form, rows, answer.rank)
      if needs_unit_pivots { expect answer.rank.all_below(at => form[at][at] == 1) }
    }
  }

  if answer.rank > 0 and request.rows > 1 { expect form != rows }
}

fn check_triangular(form: [Vector]) {
  for at, row in form { expect row[..at].all(entry => entry == 0) }
}

// The form starts with a diagonal matrix and ends in rows of zeros. Above rank 1, the problem has
// none of its other rows.
fn check_reduced(form: [Vector], rows: [Vector], rank: Int) {
  for at, pivot_row in form[..rank] {
    expect rank.all_below(column => (pivot_row[column] != 0) == (column == at))
    if rank > 1 {
      expect rows.all(row => oracle.rank_of([row, pivot_row]) == 2)
    }
  }

  for row in form[rank..] { expect row.all(entry => entry == 0) }
}
