// Checks an answer against what can be read off the simple form and its steps. That's far quicker
// than elimination, and the claims show that it settles the matter for the scrambled matrix.
import ./algebra/dot_products { stretched_is_null, zero_products_make_null }
import ./algebra/eigenvalues { determinant_of_triangle, pairs_keep_eigenvalues, pairs_keep_shift }
import ./algebra/grid { Grid, same_entries }
import ./algebra/solutions {
  false_equation_leaves_none, has_solutions, null_space_counts_solutions,
}
import ./algebra/steps { all_fit, determinant_after_steps, flip_sign, follows_steps, left_part }
import ./algebra/vectors { has_pivot, is_null, leads_at }
import ./answer { Answer, Eigenspace }
import ./basis { shows_basis }
import ./matrix { Matrix, Vector }
import ./meaning { answer_holds, diagonal, is_simple_start, leads_to, solves }
import ./origin { diagonal_of }
import ./problem { Problem }
import ./promises {
  has_properties, has_whole_eigenspaces, keeps_rank, keeps_determinant, keeps_eigenvalues,
  lists_each_value,
}
import ./request { Request, Solutions }
import ./spectrum { product_of }
import ./step { Step }

pub fn shows_properties(problem: Problem, wanted: Request) -> Bool {
  proved require is_sound_so_far(problem, wanted)
  claim if result { has_properties(problem.matrix, problem.answer, wanted) }

  Problem { simple_form, steps, answer, .. } = problem
  proof reaches_matrix(problem, wanted)
  shows_rank(problem, wanted)
    and shows_determinant(simple_form, steps, answer, wanted)
    and shows_eigenvalues(simple_form, steps, answer, wanted)
    and shows_eigenspaces(problem, wanted)
}

// Any solution has already been multiplied out, and the null space is known to be complete.
pub fn shows_solutions(
  problem: Problem,
  wanted: Request,
  count: Solutions,
  solution: Vector?,
) -> Bool {
  proved require is_sound_so_far(problem, wanted), problem.matrix.width == wanted.columns + 1
  proved require has_properties(problem.matrix, problem.answer, wanted)
  proved require if solution is some(found) {
    solves(problem.matrix, found, wanted.max_entry) and found.size == wanted.columns
  }

  claim if result {
    has_solutions(problem.matrix, count) and (solution is none) == (count == :no_solution)
  }

  Problem { matrix, answer, simple_form, steps } = problem
  if solution is some(found) {
    proof null_space_counts_solutions(matrix, found, answer.null_space)
    return count == if answer.null_space.is_empty() { :exactly_one } else { :infinitely_many }
  }

  if count != :no_solution or not has_false_equation(simple_form, wanted.columns) { return false }
  proof reaches_matrix(problem, wanted)
  proof false_equation_leaves_none(simple_form, steps, matrix)
  true
}

fn has_false_equation(form: Matrix, unknowns: Size) -> Bool {
  claim if result { has_pivot(left_part(form, unknowns + 1), unknowns) }

  at = form.rows.find_where(row => row.find_where(entry => entry != 0) == unknowns)
    else return false
  prove leads_at(left_part(form, unknowns + 1), at, unknowns)
  true
}

// What the other checks have already found.
pub spec fn is_sound_so_far(problem: Problem, wanted: Request) -> Bool {
  Problem { matrix, answer, simple_form, steps } = problem
  matrix.rows.size == wanted.rows
    and 0 <= wanted.columns <= min(matrix.width, simple_form.width)
    and leads_to(simple_form, steps, matrix)
    and is_simple_start(simple_form, steps, wanted, answer.rank)
    and answer_holds(matrix, answer, wanted.columns, wanted.max_entry)
}

pub proof fn reaches_matrix(problem: Problem, wanted: Request) {
  require is_sound_so_far(problem, wanted)
  claim all_fit(problem.steps, wanted.rows, wanted.columns)
  claim left_part(problem.matrix, wanted.columns)
    == scrambled(problem.simple_form, problem.steps, wanted.columns)

  simple_steps_fit(problem.simple_form, problem.steps, wanted, problem.answer.rank)
  follows_steps(problem.simple_form, problem.steps, problem.matrix, wanted.columns)
}

fn shows_rank(problem: Problem, wanted: Request) -> Bool {
  proved require is_sound_so_far(problem, wanted)
  claim if result {
    keeps_rank(left_part(problem.matrix, wanted.columns), problem.answer, wanted)
  }

  Problem { matrix, answer, simple_form, steps } = problem
  proof {
    reaches_matrix(problem, wanted)
    same_entries(
      left_part(simple_form, wanted.columns).shifted(0),
      left_part(simple_form, wanted.columns),
    )
    prove every vector in answer.null_space {
      is_null(left_part(matrix, wanted.columns), vector)
    } by {
      zero_products_make_null(matrix, vector)
    }
  }

  (wanted.rank is none or wanted.rank == answer.rank)
    and answer.rank == wanted.columns - answer.null_space.size
    and shows_basis(simple_form, steps, wanted.columns, shift: 0, answer.null_space)
}

fn shows_eigenspaces(problem: Problem, wanted: Request) -> Bool {
  proved require is_sound_so_far(problem, wanted)
  spec grid = left_part(problem.matrix, wanted.columns)
  claim if result { has_whole_eigenspaces(grid, problem.answer) }

  Problem { matrix, answer, simple_form, steps } = problem
  if wanted.eigenvalues is none { return answer.eigenspaces.is_empty() }

  proof reaches_matrix(problem, wanted)
  for space in answer.eigenspaces {
    proof pairs_keep_shift(left_part(simple_form, wanted.columns), steps, space.value)
    prove every vector in space.vectors { is_null(grid.shifted(space.value), vector) } by {
      stretched_is_null(matrix, vector, space.value)
    }

    if not shows_basis(simple_form, steps, wanted.columns, space.value, space.vectors) {
      return false
    }
  }

  true
}

// What the steps make of the form's first columns.
spec fn scrambled(form: Matrix, steps: [Step], columns: Int) -> Grid {
  left_part(form, columns).after_all(steps)
}

proof fn simple_steps_fit(form: Matrix, steps: [Step], wanted: Request, rank: Int) {
  require is_simple_start(form, steps, wanted, rank)
  claim all_fit(steps, wanted.rows, wanted.columns)
}

fn shows_determinant(form: Matrix, steps: [Step], answer: Answer, wanted: Request) -> Bool {
  claim if result and is_simple_start(form, steps, wanted, answer.rank) {
    keeps_determinant(scrambled(form, steps, wanted.columns), answer, wanted)
  } by {
    simple_steps_fit(form, steps, wanted, answer.rank)
    if wanted.rows == wanted.columns {
      determinant_of_triangle(left_part(form, wanted.columns), diagonal(form))
      determinant_after_steps(left_part(form, wanted.columns), steps)
    }
  }

  if wanted.rows != wanted.columns {
    return answer.determinant is none and wanted.determinant is none
  }

  product = product_of(diagonal_of(form))
  actual = if negate_determinant(steps) { product.neg() } else { product }
  if wanted.determinant is some(asked) and not actual.sub_int(asked).is_zero() { return false }
  answer.determinant is some(stated) and stated.compare(actual) == 0
}

fn negate_determinant(steps: [Step]) -> Bool {
  claim result == flip_sign(steps)

  var is_negated = false
  for step in steps {
    is_flip = match step {
      :rows(:add(_, _, _)) | :columns(:add(_, _, _)) => false
      :rows(:swap(first, second)) | :columns(:swap(first, second)) => first != second
      :rows(:negate(_)) | :columns(:negate(_)) => true
    }

    is_negated = is_negated != is_flip
  }

  is_negated
}

// A simple start already has the eigenvalues on its diagonal, so only the answer's list is left.
fn shows_eigenvalues(form: Matrix, steps: [Step], answer: Answer, wanted: Request) -> Bool {
  claim if result and is_simple_start(form, steps, wanted, answer.rank) {
    keeps_eigenvalues(scrambled(form, steps, wanted.columns), answer, wanted)
  } by {
    if wanted.eigenvalues is some(values) {
      pairs_keep_eigenvalues(left_part(form, wanted.columns), diagonal(form), steps, values)
    }
  }

  values = wanted.eigenvalues else return answer.eigenspaces.is_empty()
  has_space_for_each(answer.eigenspaces, values)
}

fn has_space_for_each(spaces: [Eigenspace], values: [Int]) -> Bool {
  claim if result { lists_each_value(spaces, values) }

  values.all(value => spaces.any(space => space.value == value))
    and spaces.all(space => 1 <= space.multiplicity == values.count(value => value == space.value))
    and spaces.size.all_below(at => at == 0 or spaces[at - 1].value < spaces[at].value)
}
