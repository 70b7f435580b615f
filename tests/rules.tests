// The rules in NOTES.md, checked from the outside with none of the package's own helpers.
import big { Integer }
import tidymatrix { Answer, Problem, Request, Vector }
import ../src/oracle

pub fn check_problem(request: Request, problem: Problem) {
  check_matrix(request, problem.matrix.rows, problem.answer)
  expect problem.matrix.undo(problem.steps) == problem.simple_form
  expect problem.simple_form.apply(problem.steps) == problem.matrix
}

fn check_matrix(request: Request, rows: [Vector], answer: Answer) {
  expect rows.size == request.rows
  check_vectors(request, rows)
  check_rank(request, rows, answer)
  check_determinant(request, rows, answer)
  check_eigenvalues(request, rows, answer)
  check_no_giveaways(rows, answer.rank)
}

fn check_vectors(request: Request, vectors: [Vector]) {
  for vector in vectors {
    expect vector.size == request.columns
    expect vector.all(entry => -request.max_entry <= entry <= request.max_entry)
  }
}

fn check_rank(request: Request, rows: [Vector], answer: Answer) {
  expect answer.rank == oracle.rank_of(rows)
  expect request.rank is none or request.rank == answer.rank
  expect answer.null_space.size == request.columns - answer.rank
  check_basis(request, rows, answer.null_space, stretch: 0)
}

fn check_determinant(request: Request, rows: [Vector], answer: Answer) {
  if request.rows == request.columns {
    expect answer.determinant == oracle.determinant_of(rows)
  } else {
    expect answer.determinant is none
  }

  if request.determinant is some(asked) { expect answer.determinant == Integer.from_int(asked) }
}

fn check_eigenvalues(request: Request, rows: [Vector], answer: Answer) {
  values = answer.eigenspaces.flat_map(space => List.filled(space.multiplicity, space.value))
  expect values == (request.eigenvalues else []).sorted()

  // Two monic polynomials of degree n are the same if they agree in n places.
  for shift in 0..values.size {
    var product = Integer.from_int(1)
    for value in values {
      product = product.mul(Integer.from_int(value).sub_int(shift))
    }

    expect oracle.shifted(rows, shift).determinant == product
  }

  for space in answer.eigenspaces {
    expect space.vectors.size == rows.size - oracle.shifted(rows, space.value).rank
    check_basis(request, rows, space.vectors, stretch: space.value)
  }
}

// The vectors are independent, and the matrix stretches each of them by this factor.
fn check_basis(request: Request, rows: [Vector], vectors: [Vector], stretch: Int) {
  check_vectors(request, vectors)
  expect oracle.rank_of(vectors) == vectors.size
  for vector in vectors {
    for row, entry in oracle.product(rows, vector) {
      expect entry == Integer.from_int(stretch).mul_int(if stretch == 0 { 0 } else { vector[row] })
    }
  }
}

fn check_no_giveaways(rows: [Vector], rank: Int) {
  if rank == 0 { return }
  for at, row in rows {
    expect row.count(entry => entry != 0) >= if row.size == 1 { 1 } else { 2 }
    for other in rows[..at] { expect rank == 1 or oracle.rank_of([row, other]) == 2 }
  }
}
