// Draws small whole-number matrices and systems of equations, along with their exact answers.
//
// Each starts as a simple form whose answer can be read off, and is scrambled by reversible steps.
// The `work_` functions give a worked solution for any matrix or system, drawn or typed in.

pub module

import random
import ./src/algebra/grid { same_entries }
import ./src/algebra/solutions { has_solutions }
import ./src/algebra/steps { left_part }
import ./src/answer
import ./src/audit { audited_problem, audited_system }
import ./src/matrix
import ./src/meaning {
  answer_holds, has_no_giveaways, has_nonzero_right_side, has_right_side, has_size, has_unit_pivots,
  is_all_zeros, is_simple_start, solves,
}
import ./src/plan { Plan }
import ./src/problem
import ./src/promises { has_properties }
import ./src/request { allows_rank, is_consistent, is_high_enough, is_true_reason }
import ./src/search { search }
import ./src/step
import ./src/working/big_matrix
import ./src/working/characteristic { drawn_eigenvalues, worked_eigenvalues }
import ./src/working/diagonal { worked_determinant }
import ./src/working/eigenvectors { worked_eigenvectors }
import ./src/working/equations { worked_system }
import ./src/working/numbers
import ./src/working/polynomial
import ./src/working/reduction { worked_reduction }
import ./src/working/refusal
import ./src/working/row_step
import ./src/working/truth {
  are_true_eigenvalues, are_true_eigenvectors, is_true_determinant, is_true_reduction,
  is_true_system,
}
import ./src/working/working

pub type Request = request.Request
pub type Contradiction = request.Contradiction
pub type Solutions = request.Solutions
pub type Problem = problem.Problem
pub type System = problem.System
pub type Answer = answer.Answer
pub type Eigenspace = answer.Eigenspace
pub type Matrix = matrix.Matrix
pub type Vector = matrix.Vector
pub type StepError = matrix.StepError
pub type Step = step.Step
pub type Operation = step.Operation
pub type Multiple = step.Multiple

pub type Working = working.Working
pub type Stage = working.Stage
pub type RowStep = row_step.RowStep
pub type BigMatrix = big_matrix.BigMatrix
pub type BigVector = numbers.BigVector
pub type WorkingError = refusal.WorkingError
pub type WorkedReduction = reduction.WorkedReduction
pub type WorkedSystem = equations.WorkedSystem
pub type Outcome = equations.Outcome
pub type Unknown = equations.Unknown
pub type Formula = equations.Formula
pub type WorkedDeterminant = diagonal.WorkedDeterminant
pub type Corrections = diagonal.Corrections
pub type WorkedEigenvectors = eigenvectors.WorkedEigenvectors
pub type WorkedEigenvalues = characteristic.WorkedEigenvalues
pub type Polynomial = polynomial.Polynomial

// The search gave up. The request has no known contradiction, but its limit leaves little room.
pub data NotFound { attempts: Size }

pub NotFound is Shown {
  fn text(self) -> Text {
    "found no problem in {@attempts.with_noun("attempt")}: raise max_entry, or else max_attempts"
  }
}

pub const default_attempts = 2_000

// Draws a matrix that meets the request. The same request and seed give the same problem.
pub fn draw_matrix(wanted: Request, seed: Int, max_attempts: Size = default_attempts) -> Problem
    fails Contradiction | NotFound {
  claim if succeeds { has_size(result.matrix, wanted.rows, wanted.columns) }
  claim if succeeds { has_properties(result.matrix, result.answer, wanted) }
  claim if succeeds {
    is_simple_start(result.simple_form, result.steps, wanted, result.answer.rank)
  }

  claim if succeeds {
    has_unit_pivots(result.simple_form, wanted, result.answer.rank)
  }

  claim if succeeds { is_high_enough(result.answer.rank, wanted, none) }
  claim if succeeds {
    has_no_giveaways(result.matrix.rows, wanted.columns, result.answer.rank, wanted.max_entry)
  }

  claim if succeeds and wanted.rows > 1 and result.answer.rank > 0 {
    result.matrix != result.simple_form
  }

  claim if succeeds { result.matrix.undo(result.steps) == result.simple_form }
  claim if succeeds {
    answer_holds(result.matrix, result.answer, wanted.columns, wanted.max_entry)
  }

  claim if every rank: Int { not allows_rank(wanted, none, rank) } { fails Contradiction }
  claim (fails Contradiction) == not is_consistent(wanted, none, none)
  claim if fails Contradiction(reason) { is_true_reason(reason, wanted, none, none) }
  claim if fails Contradiction(_) { random.new never called }

  // Nobody is handed a singular matrix that's said to have a nonzero determinant.
  claim if wanted.determinant is some(value)
      and value != 0
      and wanted.rank is some(asked)
      and asked < wanted.rows {
    fails Contradiction
  }

  plan = Plan.of(wanted)
  draft = search(plan, seed, max_attempts) else fail NotFound { attempts: max_attempts }
  audited_problem(draft, plan)
}

// Draws a system whose coefficients meet the request, and which has that many solutions. If you
// give a `solution`, with a number for each unknown, the system comes with that one.
pub fn draw_system(
  wanted: Request,
  solutions: Solutions,
  seed: Int,
  max_attempts: Size = default_attempts,
  solution: Vector? = none,
) -> System fails Contradiction | NotFound {
  claim if succeeds { has_size(result.augmented, wanted.rows, wanted.columns + 1) }
  claim if succeeds { has_properties(result.augmented, result.answer, wanted) }
  claim if succeeds {
    is_simple_start(result.simple_form, result.steps, wanted, result.answer.rank)
  }

  claim if succeeds and solution is none {
    has_unit_pivots(result.simple_form, wanted, result.answer.rank)
  }

  claim if succeeds { is_high_enough(result.answer.rank, wanted, solutions) }
  claim if succeeds {
    has_no_giveaways(result.augmented.rows, wanted.columns, result.answer.rank, wanted.max_entry)
  }

  claim if succeeds and wanted.rows > 1 and result.answer.rank > 0 {
    result.augmented != result.simple_form
  }

  claim if succeeds { result.augmented.undo(result.steps) == result.simple_form }
  claim if succeeds {
    answer_holds(result.augmented, result.answer, wanted.columns, wanted.max_entry)
  }

  claim if succeeds and result.answer.rank > 0 and not is_all_zeros(solution) {
    has_nonzero_right_side(result.augmented)
  }

  claim if succeeds { has_solutions(result.augmented, solutions) }
  claim if succeeds { (result.solution is none) == (solutions == :no_solution) }
  claim if succeeds and result.solution is some(found) {
    solves(result.augmented, found, wanted.max_entry)
  }

  claim if succeeds and solution is some(chosen) { result.solution == chosen }

  // Nobody can copy the solution that was chosen off the page.
  claim if succeeds and solution is some(chosen) and chosen.size > 1 and not is_all_zeros(chosen) {
    not has_right_side(result.augmented, chosen)
  }

  claim if every rank: Int { not allows_rank(wanted, solutions, rank) } { fails Contradiction }
  claim (fails Contradiction) == not is_consistent(wanted, solutions, solution)
  claim if fails Contradiction(reason) { is_true_reason(reason, wanted, solutions, solution) }
  claim if fails Contradiction(_) { random.new never called }

  plan = Plan.of(wanted, solutions, solution)
  draft = search(plan, seed, max_attempts) else fail NotFound { attempts: max_attempts }
  audited_system(draft, plan)
}

// Reduces a matrix, and concludes with its rank, its pivot columns and a basis of its null space.
pub fn work_reduction(given: Matrix) -> WorkedReduction {
  claim is_true_reduction(result, left_part(given, given.width))

  worked_reduction(BigMatrix.of(given))
}

// Solves a system whose right side is the last column, as it is in a drawn System's `augmented`.
pub fn work_system(augmented: Matrix) -> WorkedSystem fails WorkingError {
  claim fails == (augmented.width <= 1)
  claim if succeeds { is_true_system(result, augmented) }

  if augmented.width < 2 { fail :no_unknowns }
  worked_system(augmented)
}

// Makes a square matrix triangular, and corrects its diagonal's product for the steps.
pub fn work_determinant(given: Matrix) -> WorkedDeterminant fails WorkingError {
  claim fails == (given.rows.size != given.width)
  claim if succeeds { is_true_determinant(result, left_part(given, given.width)) }

  if given.rows.size != given.width { fail :not_square }
  worked_determinant(BigMatrix.of(given))
}

// Reduces a square matrix less the value on its diagonal. The value needn't be an eigenvalue.
pub fn work_eigenvectors(given: Matrix, value: Int) -> WorkedEigenvectors fails WorkingError {
  claim fails == (given.rows.size != given.width)
  claim if succeeds {
    are_true_eigenvectors(result, left_part(given, given.width), value)
  }

  if given.rows.size != given.width { fail :not_square }
  worked_eigenvectors(given, value)
}

// Gives the characteristic polynomial of a problem that was drawn with eigenvalues, and then works
// out the eigenvectors for each.
pub fn work_eigenvalues(drawn: Problem) -> WorkedEigenvalues fails WorkingError {
  claim if drawn.answer.eigenspaces.is_empty() { fails :no_eigenvalues }
  claim if succeeds {
    are_true_eigenvalues(result, left_part(drawn.matrix, drawn.matrix.width))
  }

  values = drawn_eigenvalues(drawn.matrix, drawn.answer, drawn.simple_form, drawn.steps)
  if drawn.matrix.width != values.size { fail :not_square }
  worked_eigenvalues(drawn.matrix, values)
}

// Does the same for the coefficients of a system that was drawn with eigenvalues.
pub fn work_system_eigenvalues(drawn: System) -> WorkedEigenvalues fails WorkingError {
  spec grid = left_part(drawn.augmented, drawn.augmented.width - 1)
  claim if drawn.answer.eigenspaces.is_empty() { fails :no_eigenvalues }
  claim if succeeds { are_true_eigenvalues(result, grid) }

  values = drawn_eigenvalues(drawn.augmented, drawn.answer, drawn.simple_form, drawn.steps)
  if drawn.augmented.width != values.size + 1 { fail :not_square }
  square = drawn.coefficients()
  proof same_entries(left_part(square, square.width), grid)
  worked_eigenvalues(square, values)
}
