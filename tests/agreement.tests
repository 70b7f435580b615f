// A drawn problem's working agrees with the answer that it was built from.
import big { Integer }
import tidymatrix {
  Answer, Matrix, Request, Solutions, System, Unknown, Vector, WorkedEigenvalues, draw_matrix,
  draw_system, work_eigenvalues, work_system_eigenvalues,
}
import ../src/oracle
import ./samples { Side, Small }
import ./worked_determinants { check_worked_determinant }
import ./worked_eigenvectors { check_worked_eigenvectors }
import ./worked_reductions { check_worked_reduction }
import ./worked_systems { check_worked_system }

fn check_matrix_agrees(matrix: Matrix, answer: Answer) {
  reduction = check_worked_reduction(matrix.rows)
  expect reduction.rank == answer.rank
  check_same_span(reduction.null_space, answer.null_space)
  if answer.determinant is some(determinant) {
    expect check_worked_determinant(matrix.rows).determinant == determinant
  }
}

fn check_same_span(worked: [List<Integer>], drawn: [Vector]) {
  narrowed = worked.map(vector => vector.map(entry => entry.to_int() else panic("it's small")))
  expect worked.size == drawn.size and oracle.rank_of(narrowed + drawn) == drawn.size
}

fn check_system_agrees(system: System) {
  check_matrix_agrees(system.coefficients(), system.answer)
  outcome = check_worked_system(system.augmented.rows).outcome
  expect (outcome is :no_solution(_, _)) == (system.solution is none)
  if outcome is :solved(unknowns) and system.solution is some(solution) {
    expect unknowns.count(unknown => unknown is :free) == system.answer.null_space.size
    check_formulas(unknowns, solution, constants: 1)
    for vector in system.answer.null_space { check_formulas(unknowns, vector, constants: 0) }
  }
}

// A null vector meets the formulas with their constants left out.
pub fn check_formulas(unknowns: [Unknown], values: [Int], constants: Int) {
  for column, unknown in unknowns {
    :fixed(formula) = unknown else continue
    var right = formula.constant.mul_int(constants)
    for at, value in values { right = right.add(formula.coefficients[at].mul_int(value)) }
    expect formula.scale.mul_int(values[column]) == right
  }
}

fn check_eigenvalues_agree(worked: WorkedEigenvalues, matrix: Matrix, answer: Answer) {
  expect worked.polynomial.roots
    == answer.eigenspaces.flat_map(space => List.filled(space.multiplicity, space.value))
  expect worked.eigenspaces.size == answer.eigenspaces.size
  for at, space in answer.eigenspaces {
    expect worked.eigenspaces[at] == check_worked_eigenvectors(matrix.rows, space.value)
    check_same_span(worked.eigenspaces[at].vectors, space.vectors)
  }

  // Two polynomials of degree n are the same if they agree in n + 1 places.
  size = matrix.rows.size
  expect worked.polynomial.coefficients.size == size + 1
  for t in 0..=size {
    var sum = Integer.from_int(0)
    for coefficient in worked.polynomial.coefficients { sum = sum.mul_int(t).add(coefficient) }
    expect sum == oracle.shifted(matrix.rows, t).determinant.mul_int((-1).pow(size))
  }
}

test "workings agree with the answer, for each shape, rank and number of solutions" (seed: Int) {
  for rows in 1..=4 {
    for columns in 1..=4 {
      for rank in 0..=min(rows, columns) {
        request = Request { rows, columns, max_entry: 20, rank }
        problem = draw_matrix(request, seed)
        check_matrix_agrees(problem.matrix, problem.answer)

        solvable: Solutions = if rank == columns { :exactly_one } else { :infinitely_many }
        check_system_agrees(draw_system(request, solvable, seed))
        if rank < rows {
          check_system_agrees(draw_system(request, :no_solution, seed))
        }
      }
    }
  }
}

test "workings agree with the answer on eigenvalues" (size: Side, values: [Small; 5], seed: Int) {
  eigenvalues = values[..size].map(value => Int(value))
  request = Request { rows: size, columns: size, max_entry: 20, eigenvalues }
  problem = draw_matrix(request, seed)
  check_matrix_agrees(problem.matrix, problem.answer)
  check_eigenvalues_agree(work_eigenvalues(problem), problem.matrix, problem.answer)

  system =
    draw_system(request, if eigenvalues.has(0) { :infinitely_many } else { :exactly_one }, seed)
  check_system_agrees(system)
  check_eigenvalues_agree(work_system_eigenvalues(system), system.coefficients(), system.answer)
}

test "workings agree with a system that was drawn for a chosen solution" (
  size: Side,
  values: [Small; 5],
  numbers: [Small; 5],
  seed: Int,
) {
  eigenvalues = values[..size].map(value => Int(value))
  solution = numbers[..size].map(number => Int(number))
  request = Request { rows: size, columns: size, max_entry: 60, eigenvalues }
  solutions: Solutions = if eigenvalues.has(0) { :infinitely_many } else { :exactly_one }
  system = draw_system(request, solutions, seed, solution: solution)
  check_system_agrees(system)
  check_eigenvalues_agree(work_system_eigenvalues(system), system.coefficients(), system.answer)
}

test "the working of a 30 by 30 system concludes with its own solution" {
  set_time_limit(120s)
  check_system_agrees(
    draw_system(Request { rows: 30, columns: 30, max_entry: 99 }, :exactly_one, seed: 1)
  )
}
