// Checks an answer against what can be read off the simple form and its steps. That's far quicker
// than elimination, and the claims show that it settles the matter for the scrambled matrix.
import ./algebra/eigenvalues { determinant_of_triangle, pairs_keep_eigenvalues }
import ./algebra/grid { Grid }
import ./algebra/steps {
  all_fit, determinant_after_steps, flip_sign, follows_steps, left_part, pairs_fit,
}
import ./answer { Answer, Eigenspace }
import ./matrix { Matrix }
import ./meaning { diagonal, is_simple_start, leads_to }
import ./origin { diagonal_of }
import ./promises { has_properties, keeps_determinant, keeps_eigenvalues, lists_each_value }
import ./request { Request }
import ./spectrum { product_of }
import ./step { Step }

pub fn shows_properties(form: Matrix, steps: [Step], answer: Answer, wanted: Request) -> Bool {
  claim every matrix: Matrix {
    if result
        and is_simple_start(form, steps, wanted, answer.rank)
        and leads_to(form, steps, matrix)
        and 0 <= wanted.columns <= matrix.width
        and matrix.rows.size == wanted.rows {
      has_properties(matrix, answer, wanted)
    }
  } by {
    simple_steps_fit(form, steps, wanted, answer.rank)
    follows_steps(form, steps, matrix, wanted.columns)
  }

  shows_determinant(form, steps, answer, wanted) and shows_eigenvalues(form, steps, answer, wanted)
}

// What the steps make of the form's first columns.
spec fn scrambled(form: Matrix, steps: [Step], columns: Int) -> Grid {
  left_part(form, columns).after_all(steps)
}

pub proof fn simple_steps_fit(form: Matrix, steps: [Step], wanted: Request, rank: Int) {
  require is_simple_start(form, steps, wanted, rank)
  claim all_fit(steps, wanted.rows, wanted.columns)

  if wanted.eigenvalues is not none { pairs_fit(steps, wanted.rows) }
}

fn shows_determinant(form: Matrix, steps: [Step], answer: Answer, wanted: Request) -> Bool {
  claim if result and is_simple_start(form, steps, wanted, answer.rank) {
    keeps_determinant(scrambled(form, steps, wanted.columns), answer, wanted)
  } by {
    simple_steps_fit(form, steps, wanted, answer.rank)
    if wanted.rows == wanted.columns {
      determinant_of_triangle(left_part(form, wanted.columns), diagonal(form))
      determinant_after_steps(left_part(form, wanted.columns), steps)
    }
  }

  if wanted.rows != wanted.columns {
    return answer.determinant is none and wanted.determinant is none
  }

  product = product_of(diagonal_of(form))
  actual = if negate_determinant(steps) { product.neg() } else { product }
  if wanted.determinant is some(asked) and not actual.sub_int(asked).is_zero() { return false }
  answer.determinant is some(stated) and stated.compare(actual) == 0
}

fn negate_determinant(steps: [Step]) -> Bool {
  claim result == flip_sign(steps)

  var is_negated = false
  for at, step in steps {
    invariant is_negated == flip_sign(steps[..at])

    is_flip = match step {
      :rows(:add(_, _, _)) | :columns(:add(_, _, _)) => false
      :rows(:swap(first, second)) | :columns(:swap(first, second)) => first != second
      :rows(:negate(_)) | :columns(:negate(_)) => true
    }

    is_negated = is_negated != is_flip
  }

  is_negated
}

// A simple start already has the eigenvalues on its diagonal, so only the answer's list is left.
fn shows_eigenvalues(form: Matrix, steps: [Step], answer: Answer, wanted: Request) -> Bool {
  claim if result and is_simple_start(form, steps, wanted, answer.rank) {
    keeps_eigenvalues(scrambled(form, steps, wanted.columns), answer, wanted)
  } by {
    if wanted.eigenvalues is some(values) {
      pairs_keep_eigenvalues(left_part(form, wanted.columns), diagonal(form), steps, values)
    }
  }

  values = wanted.eigenvalues else return answer.eigenspaces.is_empty()
  has_space_for_each(answer.eigenspaces, values)
}

fn has_space_for_each(spaces: [Eigenspace], values: [Int]) -> Bool {
  claim if result { lists_each_value(spaces, values) }

  values.all(value => spaces.any(space => space.value == value))
    and spaces.all(space => 1 <= space.multiplicity == values.count(value => value == space.value))
    and spaces.size.all_below(at => at == 0 or spaces[at - 1].value < spaces[at].value)
}
