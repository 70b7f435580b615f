// Checks a finished problem against every rule, so that a slip in the search can't reach a class.
import big { Integer }
import ./algebra/solutions { has_solutions }
import ./answer { Answer, Eigenspace }
import ./draft { Draft }
import ./giveaway { is_free_of_giveaways }
import ./matrix { Matrix, are_within }
import ./meaning {
  answer_holds, dot, has_no_giveaways, has_nonzero_right_side, has_right_side, has_size,
  has_unit_pivots, is_all_zeros, solves, stretches,
}
import ./origin { are_pivots_one, has_simple_start }
import ./plan { Plan }
import ./problem { Problem, System }
import ./promises { has_properties }
import ./read_off { is_sound_so_far, shows_properties, shows_solutions }

spec fn is_audited(problem: Problem, plan: Plan) -> Bool {
  Problem { matrix, answer, simple_form, .. } = problem
  wanted = plan.request()
  has_size(matrix, plan.rows, plan.columns + Int(plan.solutions is not none))
    and is_sound_so_far(problem, wanted)
    and (plan.chosen is not none or has_unit_pivots(simple_form, wanted, plan.rank))
    and has_properties(matrix, answer, wanted)
    and has_no_giveaways(matrix.rows, plan.columns, plan.rank, plan.max_entry)
    and (plan.rows == 1 or plan.rank == 0 or matrix != simple_form)
}

// Panics if the draft breaks a rule, which only a bug in the search could make it do.
pub fn audited_problem(draft: Draft, plan: Plan) -> Problem {
  claim is_audited(result, plan)

  problem = Problem {
    matrix: draft.matrix,
    answer: draft.answer(),
    simple_form: draft.form.matrix,
    steps: draft.steps,
  }

  Problem { matrix, answer, simple_form, steps } = problem
  width = plan.columns + Int(plan.solutions is not none)
  if matrix.rows.size != plan.rows or matrix.width != width or answer.rank != plan.rank {
    panic("a form is drawn at the size and the rank that were planned")
  }

  wanted = plan.request()
  if not has_simple_start(simple_form, steps, wanted, plan.rank) {
    panic("a form is simple, and is scrambled by steps that keep its answer")
  }

  if plan.chosen is none and not are_pivots_one(simple_form, wanted, plan.rank) {
    panic("only a chosen solution gives a reduced form a pivot other than 1")
  }

  is_unscrambled = plan.rows != 1 and plan.rank != 0 and matrix == simple_form
  if is_unscrambled or not is_free_of_giveaways(matrix.rows, plan) {
    panic("scrambling hides the form, and leaves no giveaway")
  }

  if not multiplies_out(matrix, answer, plan.columns, plan.max_entry) {
    panic("scrambling keeps the answer true, and within the limit")
  }

  if not shows_properties(problem, wanted) {
    panic("a form has the properties that were asked for, and the ones in its answer")
  }

  problem
}

// Checks all that, and then the solution and the right side.
pub fn audited_system(draft: Draft, plan: Plan) -> System {
  proved require plan.solutions is not none
  claim is_audited(
    Problem {
      matrix: result.augmented,
      answer: result.answer,
      simple_form: result.simple_form,
      steps: result.steps,
    },
    plan,
  )
  claim plan.solutions is some(count) and has_solutions(result.augmented, count)
  claim (result.solution is none) == (plan.solutions == :no_solution)
  claim if result.solution is some(found) { solves(result.augmented, found, plan.max_entry) }
  claim plan.chosen is none or result.solution == plan.chosen
  claim hides_solution(result.augmented, plan)

  problem = audited_problem(draft, plan)
  solution = draft.solution()
  if plan.chosen is not none and solution != plan.chosen {
    panic("scrambling ends at the solution that was chosen")
  }

  if solution is some(found) and not is_solution(problem.matrix, found, plan.max_entry) {
    panic("scrambling keeps the solution true, and within the limit")
  }

  if plan.solutions is some(count)
      and not shows_solutions(problem, plan.request(), count, solution) {
    panic("a right side is drawn for the number of solutions that was asked for")
  }

  if gives_solution_away(problem.matrix, plan) {
    panic("a draft whose right side gives a solution away is thrown out")
  }

  Problem { matrix, answer, simple_form, steps } = take problem
  System { augmented: matrix, solution, answer, simple_form, steps }
}

// The right side is neither zeros nor the chosen solution, except where the plan may force that.
spec fn hides_solution(augmented: Matrix, plan: Plan) -> Bool {
  is_copy = plan.chosen is some(chosen) and chosen.size > 1 and has_right_side(augmented, chosen)
  is_all_zeros(plan.chosen)
    or ((plan.rank == 0 or has_nonzero_right_side(augmented)) and not is_copy)
}

fn gives_solution_away(augmented: Matrix, plan: Plan) -> Bool {
  claim if not result { hides_solution(augmented, plan) }

  right_side = augmented.column(augmented.width - 1)
  if plan.chosen is some(chosen) {
    if chosen.all(entry => entry == 0) { return false }
    if chosen.size > 1 and right_side == chosen { return true }
  }

  plan.rank != 0 and right_side.all(entry => entry == 0)
}

// The matrix and the answer's vectors are within the limit, and each vector does as the answer
// says.
fn multiplies_out(matrix: Matrix, answer: Answer, columns: Int, limit: Int) -> Bool {
  claim if result { answer_holds(matrix, answer, columns, limit) }

  matrix.is_within(limit)
    and answer.null_space.all(
      vector => is_direction(vector, columns, limit) and is_null(matrix, vector)
    )
    and answer.eigenspaces.all(space => is_eigenspace(matrix, space, columns, limit))
}

fn is_solution(augmented: Matrix, solution: [Int], limit: Int) -> Bool {
  claim if result { solves(augmented, solution, limit) }

  solution.size + 1 == augmented.width
    and are_within(solution, limit)
    and augmented.rows.all(row => exact_dot(row, solution).sub_int(row[solution.size]).is_zero())
}

fn is_direction(vector: [Int], size: Int, limit: Int) -> Bool {
  vector.size == size and are_within(vector, limit) and vector.any(entry => entry != 0)
}

fn is_null(matrix: Matrix, vector: [Int]) -> Bool {
  vector.size <= matrix.width and matrix.rows.all(row => exact_dot(row, vector).is_zero())
}

fn is_eigenspace(matrix: Matrix, space: Eigenspace, columns: Int, limit: Int) -> Bool {
  space.vectors.all(
    vector => is_direction(vector, columns, limit) and is_stretched(matrix, vector, space.value)
  )
}

fn is_stretched(matrix: Matrix, vector: [Int], factor: Int) -> Bool {
  claim if result { stretches(matrix, vector, factor) }

  if vector.size != matrix.rows.size or vector.size > matrix.width { return false }
  for at, row in matrix.rows {
    stretched = Integer.from_i128(i128(factor) * vector[at])
    if not exact_dot(row, vector).sub(stretched).is_zero() { return false }
  }

  true
}

fn exact_dot(row: [Int], vector: [Int]) -> Integer {
  require vector.size <= row.size
  claim result.value() == dot(row, vector)

  var sum = Integer.from_int(0)
  for at, entry in vector {
    invariant sum.value() == dot(row, vector[..at])

    sum = sum.add(Integer.from_i128(i128(row[at]) * entry))
  }

  sum
}
