// Checks where a problem came from: a form that's simple, by steps that keep its answer.
import ./algebra/eigenvalues { has_eigenvalues, pairs_keep_eigenvalues }
import ./algebra/steps { follows_steps, left_part }
import ./matrix { Matrix }
import ./meaning {
  are_on_rows, are_paired, diagonal, has_unit_pivots, is_reduced_up_to_scale, is_simple_start,
  is_triangular,
}
import ./request { Request }
import ./step { Step }

pub fn has_simple_start(form: Matrix, steps: [Step], wanted: Request, rank: Int) -> Bool {
  claim if result {
    is_simple_start(form, steps, wanted, rank) and 1 <= wanted.columns <= form.width
  }

  Request { rows, columns, .. } = wanted
  if form.rows.size != rows or not (1 <= columns <= form.width) { return false }
  if not is_zero_below_diagonal(form, columns) { return false }
  if wanted.eigenvalues is some(values) {
    return rows == columns
      and diagonal_of(form).sorted() == values.sorted()
      and come_in_pairs(steps, rows)
  }

  stay_on_rows(steps, rows)
    and (rank == rows == columns or starts_with_diagonal(form, columns, rank))
}

// Whether the pivots are 1, if the form is of the kind that has to be reduced.
pub fn are_pivots_one(form: Matrix, wanted: Request, rank: Int) -> Bool {
  claim if result { has_unit_pivots(form, wanted, rank) }

  wanted.eigenvalues is not none
    or rank == wanted.rows == wanted.columns
    or rank.all_below(at => form.rows[at][at] == 1)
}

// Returns the matrix's eigenvalues, if the steps keep them and lead to it from a triangular form.
// A system's right side is left out.
pub fn eigenvalues_shown(form: Matrix, steps: [Step], matrix: Matrix) -> List<Int>? {
  claim if result is some(values) {
    values.size == matrix.rows.size
      and has_eigenvalues(left_part(matrix, values.size), values.sorted())
  }

  size = form.rows.size
  if size > form.width or not is_zero_below_diagonal(form, size) { return none }
  if not come_in_pairs(steps, size) { return none }
  reached = form.apply(steps) catch _ { return none }
  if reached != matrix { return none }

  proof follows_steps(form, steps, matrix, size)
  proof pairs_keep_eigenvalues(
    left_part(form, size),
    diagonal(form),
    steps,
    diagonal(form).sorted(),
  )
  diagonal_of(form)
}

pub fn diagonal_of(form: Matrix) -> List<Int> {
  require form.rows.size <= form.width
  claim result == diagonal(form)

  List.filled_by(form.rows.size, at => form.rows[at][at])
}

fn is_zero_below_diagonal(form: Matrix, columns: Size) -> Bool {
  require columns <= form.width
  claim if result { is_triangular(form, columns) }

  form.rows.size.all_below(row => min(row, columns).all_below(at => form.rows[row][at] == 0))
}

// Whether the first `rank` columns have just their pivots, and the rows after those are zeros.
fn starts_with_diagonal(form: Matrix, columns: Size, rank: Int) -> Bool {
  require columns <= form.width
  claim if result { is_reduced_up_to_scale(form, columns, rank) }

  0 <= rank <= min(form.rows.size, columns) and form.rows.size.all_below(row => {
    settled = if row < rank { rank } else { columns }
    settled.all_below(at => (form.rows[row][at] != 0) == (at == row and row < rank))
  })
}

fn stay_on_rows(steps: [Step], height: Int) -> Bool {
  claim if result { are_on_rows(steps, height) }

  steps.all(step => step is :rows(operation) and operation.is_valid(height))
}

fn come_in_pairs(steps: [Step], size: Int) -> Bool {
  claim if result { are_paired(steps, size) }

  steps.size % 2 == 0 and (steps.size / 2).all_below(pair => {
    steps[2 * pair] is :rows(operation)
      and operation.is_valid(size)
      and steps[2 * pair + 1] == :columns(operation.counterpart())
  })
}
