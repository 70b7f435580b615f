// What a working's steps do to a grid, to its null space and to its determinant.
import ../meaning { swapped }
import ../working/row_step { RowStep }
import ./determinant {
  combining_columns_scales, determinant, is_linear_in_column, swapping_columns_negates,
  transposing_keeps_determinant,
}
import ./grid { Grid }
import ./vectors { Numbers, is_null, product_of_mixed_row, row_times }

// The step can be undone, and doing it exactly on the first grid gives the second.
pub spec fn is_row_step(before: Grid, step: RowStep, after: Grid) -> Bool {
  opaque
  is_reversible(step, before.height)
    and after.has_shape_of(before)
    and every row in 0..before.height {
      every column in 0..before.width { shows_entry(before, step, after, row, column) }
    }
}

pub spec fn is_reversible(step: RowStep, height: Int) -> Bool {
  match step {
    :swap(first, second) => first < height and second < height and first != second
    :divide(target, divisor) => target < height and divisor.value() != 0
    :combine(target, scale, source, _) =>
      target < height and source < height and target != source and scale.value() != 0
  }
}

pub spec fn shows_entry(before: Grid, step: RowStep, after: Grid, row: Int, column: Int) -> Bool {
  (was, shown) = (before.at(row, column), after.at(row, column))
  match step {
    :swap(first, second) => shown == before.at(swapped(row, first, second), column)
    :divide(target, divisor) if row == target => shown * divisor.value() == was
    :combine(target, scale, source, times) if row == target =>
      shown == scale.value() * was + times.value() * before.at(source, column)
    else => shown == was
  }
}

// This covers a system's solutions too, fractions included: x / d solves it exactly when x, with -d
// after it, is a null vector of the augmented matrix.
pub spec fn have_same_solutions(first: Grid, second: Grid) -> Bool {
  first.has_shape_of(second)
    and every x: Numbers { is_null(first, x.items) == is_null(second, x.items) }
}

pub proof fn step_keeps_solutions(before: Grid, step: RowStep, after: Grid) {
  require is_row_step(before, step, after)
  claim have_same_solutions(before, after)

  prove every x: Numbers { is_null(before, x.items) == is_null(after, x.items) } by {
    step_keeps_null(before, step, after, x.items)
  }
}

proof fn step_keeps_null(before: Grid, step: RowStep, after: Grid, x: [Int]) {
  require is_row_step(before, step, after)
  claim is_null(before, x) == is_null(after, x)

  match step {
    :swap(first, second) => {
      prove every row in 0..before.height {
        row_times(after, row, x) == row_times(before, swapped(row, first, second), x)
      }

      prove every row in 0..before.height {
        row_times(before, row, x) == row_times(after, swapped(row, first, second), x)
      }
    }
    :divide(target, divisor) => {
      other_rows_keep_products(before, after, target, x)
      product_of_mixed_row(before, target, after, divisor.value(), target, 0, target, x)
    }
    :combine(target, scale, source, times) => {
      other_rows_keep_products(before, after, target, x)
      product_of_mixed_row(after, target, before, scale.value(), target, times.value(), source, x)
    }
  }
}

proof fn other_rows_keep_products(before: Grid, after: Grid, target: Int, x: [Int]) {
  require after.has_shape_of(before)
  require every row in 0..before.height {
    every j in 0..before.width { row == target or after.at(row, j) == before.at(row, j) }
  }

  claim every row in 0..before.height {
    if row != target { row_times(after, row, x) == row_times(before, row, x) }
  }
}

pub proof fn determinant_after_row_step(before: Grid, step: RowStep, after: Grid) {
  require before.is_square(), is_row_step(before, step, after)
  claim after.is_square() and match step {
    :swap(_, _) => determinant(after) == -determinant(before)
    :divide(_, divisor) => determinant(after) * divisor.value() == determinant(before)
    :combine(_, scale, _, _) =>
      scale.value() != 0 and determinant(after) == scale.value() * determinant(before)
  }

  // What's known is about columns, so take the step on the transposes.
  unfold is_row_step(before, step, after)
  (was, now) = (before.transposed(), after.transposed())
  transposing_keeps_determinant(before)
  transposing_keeps_determinant(after)  // This carries the result back to the rows.
  match step {
    :swap(first, second) =>
      swapping_columns_negates(min(first, second), max(first, second), was, now)
    :divide(target, divisor) => is_linear_in_column(target, divisor.value(), now, 0, now, was)
    :combine(target, scale, source, times) =>
      combining_columns_scales(target, scale.value(), source, times.value(), was, now)
  }
}
