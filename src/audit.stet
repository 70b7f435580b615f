// Checks a finished problem against every rule, so that a slip in the search can't reach a class.
import big { Integer }
import ./algebra/solutions { has_solutions }
import ./answer { Answer, Eigenspace }
import ./draft { Draft }
import ./giveaway { is_free_of_giveaways, prints_solution }
import ./matrix { Matrix, are_within }
import ./meaning {
  answer_holds, dot, has_no_giveaways, has_nonzero_right_side, has_right_side, has_size,
  has_unit_pivots, is_all_zeros, solves, stretches,
}
import ./origin { are_pivots_one, has_simple_start }
import ./plan { Plan }
import ./problem { Problem, System }
import ./promises { has_properties }
import ./read_off { is_sound_so_far, shows_properties, shows_solutions }
import ./request { Request, Solutions }

spec fn is_audited(problem: Problem, wanted: Request, plan: Plan) -> Bool {
  Problem { matrix, answer, simple_form, .. } = problem
  has_size(matrix, wanted.rows, wanted.columns + Int(plan.solutions is not none))
    and is_sound_so_far(problem, wanted)
    and (plan.chosen is not none or has_unit_pivots(simple_form, wanted, answer.rank))
    and has_properties(matrix, answer, wanted)
    and has_no_giveaways(matrix.rows, plan.columns, answer.rank, plan.max_entry)
    and (wanted.rows == 1 or answer.rank == 0 or matrix != simple_form)
}

// Panics if the draft breaks a rule, which only a bug in the search could make it do.
pub fn audited_problem(draft: Draft, wanted: Request, plan: Plan) -> Problem {
  claim is_audited(result, wanted, plan)

  problem = Problem {
    matrix: draft.matrix,
    answer: draft.answer(),
    simple_form: draft.form.matrix,
    steps: draft.steps,
  }

  Problem { matrix, answer, simple_form, steps } = problem
  width = wanted.columns + Int(plan.solutions is not none)
  if matrix.rows.size != wanted.rows or matrix.width != width or answer.rank != plan.rank {
    panic("a form is drawn at the size and the rank that were planned")
  }

  if not has_simple_start(simple_form, steps, wanted, answer.rank) {
    panic("a form is simple, and is scrambled by steps that keep its answer")
  }

  if plan.chosen is none and not are_pivots_one(simple_form, wanted, answer.rank) {
    panic("only a chosen solution gives a reduced form a pivot other than 1")
  }

  is_unscrambled = wanted.rows != 1 and answer.rank != 0 and matrix == simple_form
  if is_unscrambled or not is_free_of_giveaways(matrix.rows, plan) {
    panic("scrambling hides the form, and leaves no giveaway")
  }

  if not multiplies_out(matrix, answer, wanted.columns, wanted.max_entry) {
    panic("scrambling keeps the answer true, and within the limit")
  }

  if not shows_properties(problem, wanted) {
    panic("a form has the properties that were asked for, and the ones in its answer")
  }

  problem
}

pub fn audited_system(draft: Draft, wanted: Request, count: Solutions, plan: Plan) -> System {
  proved require plan.solutions == count
  claim is_audited(
    Problem {
      matrix: result.augmented,
      answer: result.answer,
      simple_form: result.simple_form,
      steps: result.steps,
    },
    wanted,
    plan,
  )
  claim plan.chosen is none or result.solution == plan.chosen
  claim if plan.chosen is some(chosen) and chosen.size > 1 and not is_all_zeros(chosen) {
    not has_right_side(result.augmented, chosen)
  }

  claim result.answer.rank == 0
    or is_all_zeros(plan.chosen)
    or has_nonzero_right_side(result.augmented)
  claim has_solutions(result.augmented, count)
    and (result.solution is none) == (count == :no_solution)
  claim if result.solution is some(solution) {
    solves(result.augmented, solution, wanted.max_entry)
  }

  problem = audited_problem(draft, wanted, plan)
  forces_zeros =
    problem.answer.rank == 0 or (plan.chosen is some(chosen) and chosen.all(entry => entry == 0))
  if not forces_zeros and problem.matrix.rows.all(row => row[wanted.columns] == 0) {
    panic("a right side is only zeros at rank 0, or for a chosen solution of zeros")
  }

  solution = draft.solution()
  if plan.chosen is not none and solution != plan.chosen {
    panic("scrambling ends at the solution that was chosen")
  }

  if solution is some(found) and not is_solution(problem.matrix, found, wanted.max_entry) {
    panic("scrambling keeps the solution true, and within the limit")
  }

  if not shows_solutions(problem, wanted, count, solution) {
    panic("a right side is drawn for the number of solutions that was asked for")
  }

  Problem { matrix, answer, simple_form, steps } = take problem
  system = System { augmented: matrix, solution, answer, simple_form, steps }
  if plan.chosen is some(chosen) and prints_solution(system.right_side(), chosen) {
    panic("a draft whose right side is the chosen solution is thrown away")
  }

  system
}

// The matrix and the answer's vectors are within the limit, and each vector does as the answer
// says.
fn multiplies_out(matrix: Matrix, answer: Answer, columns: Int, limit: Int) -> Bool {
  claim if result { answer_holds(matrix, answer, columns, limit) }

  matrix.is_within(limit)
    and answer.null_space.all(
      vector => is_direction(vector, columns, limit) and is_null(matrix, vector)
    )
    and answer.eigenspaces.all(space => is_eigenspace(matrix, space, columns, limit))
}

fn is_solution(augmented: Matrix, solution: [Int], limit: Int) -> Bool {
  claim if result { solves(augmented, solution, limit) }

  solution.size + 1 == augmented.width
    and are_within(solution, limit)
    and augmented.rows.all(row => exact_dot(row, solution).sub_int(row[solution.size]).is_zero())
}

fn is_direction(vector: [Int], size: Int, limit: Int) -> Bool {
  vector.size == size and are_within(vector, limit) and vector.any(entry => entry != 0)
}

fn is_null(matrix: Matrix, vector: [Int]) -> Bool {
  vector.size <= matrix.width and matrix.rows.all(row => exact_dot(row, vector).is_zero())
}

fn is_eigenspace(matrix: Matrix, space: Eigenspace, columns: Int, limit: Int) -> Bool {
  space.vectors.all(
    vector => is_direction(vector, columns, limit) and is_stretched(matrix, vector, space.value)
  )
}

fn is_stretched(matrix: Matrix, vector: [Int], factor: Int) -> Bool {
  claim if result { stretches(matrix, vector, factor) }

  if vector.size != matrix.rows.size or vector.size > matrix.width { return false }
  for at, row in matrix.rows {
    stretched = Integer.from_i128(i128(factor) * vector[at])
    if not exact_dot(row, vector).sub(stretched).is_zero() { return false }
  }

  true
}

fn exact_dot(row: [Int], vector: [Int]) -> Integer {
  require vector.size <= row.size
  claim result.value() == dot(row, vector)

  var sum = Integer.from_int(0)
  for at, entry in vector {
    invariant sum.value() == dot(row, vector[..at])

    sum = sum.add(Integer.from_i128(i128(row[at]) * entry))
  }

  sum
}
