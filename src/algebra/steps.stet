// What steps do to a grid, and to its determinant.
import ../matrix { Matrix }
import ../meaning { entry_at, is_step, leads_to, stays_below }
import ../step { Operation, Step }
import ./determinant {
  combining_columns_scales, determinant, is_linear_in_column, swapping_columns_negates,
  transposing_keeps_determinant,
}
import ./grid { Grid, grid_of, same_entries }

// A matrix's first columns, which for a system are its coefficients.
pub spec fn left_part(matrix: Matrix, columns: Int) -> Grid {
  grid_of(matrix.rows.size, columns, (row, column) => entry_at(matrix, row, column))
}

pub spec fn fits(step: Step, height: Int, width: Int) -> Bool {
  match step {
    :rows(operation) => stays_below(operation, height)
    :columns(operation) => stays_below(operation, width)
  }
}

pub spec fn all_fit(steps: [Step], height: Int, width: Int) -> Bool {
  every step in steps { fits(step, height, width) }
}

// The steps that a draft records do the same to its grid.
pub proof fn follows_steps(start: Matrix, steps: [Step], end: Matrix, columns: Int) {
  require leads_to(start, steps, end),
    0 <= columns <= end.width,
    all_fit(steps, end.rows.size, columns)
  claim left_part(end, columns) == left_part(start, columns).after_all(steps)

  if steps.last() is some(last) {
    earlier = steps[..steps.size - 1]
    prove every before: Matrix {
      if leads_to(start, earlier, before) and is_step(before, last, end) {
        left_part(end, columns) == left_part(start, columns).after_all(steps)
      }
    } by {
      follows_steps(start, earlier, before, columns)
      follows_step(before, last, end, columns)
    }
  }
}

proof fn follows_step(before: Matrix, step: Step, after: Matrix, columns: Int) {
  require is_step(before, step, after),
    0 <= columns <= after.width,
    fits(step, after.rows.size, columns)
  claim left_part(after, columns) == left_part(before, columns).after(step)

  same_entries(left_part(after, columns), left_part(before, columns).after(step))
}

// Whether an operation negates a determinant. Otherwise it leaves it alone.
pub spec fn flips(operation: Operation) -> Bool {
  operation is :negate(_) or (operation is :swap(first, second) and first != second)
}

// Whether the steps together negate a determinant.
pub spec fn flip_sign(steps: [Step]) -> Bool {
  last = steps.last() else return false
  is_last_flip = match last {
    :rows(operation) | :columns(operation) => flips(operation)
  }

  flip_sign(steps[..steps.size - 1]) != is_last_flip
}

pub proof fn determinant_after_steps(grid: Grid, steps: [Step]) {
  require grid.is_square(), all_fit(steps, grid.height, grid.width)
  claim determinant(grid.after_all(steps))
    == if flip_sign(steps) { -determinant(grid) } else { determinant(grid) }

  if steps.last() is some(last) {
    earlier = steps[..steps.size - 1]
    determinant_after_steps(grid, earlier)
    if last is :rows(operation) { determinant_after_rows(grid.after_all(earlier), operation) }
    if last is :columns(operation) {
      determinant_after_columns(grid.after_all(earlier), operation)
    }
  }
}

proof fn determinant_after_rows(grid: Grid, operation: Operation) {
  require grid.is_square(), stays_below(operation, grid.height)
  claim determinant(grid.after_rows(operation))
    == if flips(operation) { -determinant(grid) } else { determinant(grid) }

  same_entries(grid.after_rows(operation).transposed(), grid.transposed().after_columns(operation))
  determinant_after_columns(grid.transposed(), operation)
  transposing_keeps_determinant(grid)

  // The step was taken on the transpose's columns, so transpose back.
  transposing_keeps_determinant(grid.after_rows(operation))
}

proof fn determinant_after_columns(grid: Grid, operation: Operation) {
  require grid.is_square(), stays_below(operation, grid.width)
  claim determinant(grid.after_columns(operation))
    == if flips(operation) { -determinant(grid) } else { determinant(grid) }

  changed = grid.after_columns(operation)
  if operation is :add(target, source, times) {
    combining_columns_scales(target, 1, source, times, grid, changed)
  } else if operation is :negate(target) {
    is_linear_in_column(target, -1, grid, 0, grid, changed)
  } else if operation is :swap(first, second) and first != second {
    swapping_columns_negates(min(first, second), max(first, second), grid, changed)
  } else {
    same_entries(changed, grid)
  }
}
