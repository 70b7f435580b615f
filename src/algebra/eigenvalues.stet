// What a triangular form's diagonal says about the matrices that it leads to.
import ../meaning { are_paired, stays_below }
import ../step { Operation, Step }
import ./determinant { determinant, expands_along_last_row, term }
import ./grid { Grid, same_entries }
import ./product { order_keeps_product, product }
import ./steps { determinant_after_steps, flip_sign }

// The characteristic polynomial is the product of (value - x) over the values. It's enough that two
// polynomials agree at every Int.
pub spec fn has_eigenvalues(grid: Grid, values: [Int]) -> Bool {
  opaque
  grid.is_square() and every x: Int { determinant(grid.shifted(x)) == product(less(values, x)) }
}

spec fn less(values: [Int], x: Int) -> [Int] { values.map(value => value - x) }

// The grid is square, with these entries on its diagonal and zeros below.
pub spec fn is_triangle_of(grid: Grid, diagonal: [Int]) -> Bool {
  grid.is_square() and diagonal.size == grid.height and every row in 0..grid.height {
    grid.at(row, row) == diagonal[row] and every column in 0..row { grid.at(row, column) == 0 }
  }
}

pub proof fn determinant_of_triangle(grid: Grid, diagonal: [Int]) {
  require is_triangle_of(grid, diagonal)
  decreases grid.height
  claim determinant(grid) == product(diagonal)

  if grid.height > 0 {
    last = grid.height - 1
    determinant_of_triangle(grid.minor(last, last), diagonal[..last])
    expands_along_last_row(grid)

    // The last row is zeros up to the diagonal, so only one term is left.
    prove every column in 0..last { term(grid, last, column) == 0 }
    sum_bounds(range_list(0, last), column => term(grid, last, column), 0, 0)
  }
}

pub proof fn pairs_keep_eigenvalues(form: Grid, diagonal: [Int], steps: [Step], values: [Int]) {
  require is_triangle_of(form, diagonal),
    is_permutation(diagonal, values),
    are_paired(steps, form.height)
  claim has_eigenvalues(form.after_all(steps), values)

  prove every x: Int {
    determinant(form.after_all(steps).shifted(x)) == product(less(values, x))
  } by {
    pairs_keep_shift(form, steps, x)
    determinant_after_steps(form.shifted(x), steps)
    determinant_of_triangle(form.shifted(x), less(diagonal, x))
    order_keeps_product(less(diagonal, x), less(values, x))
  }
}

// It makes no difference whether a multiple of the identity is subtracted before the steps or
// after.
pub proof fn pairs_keep_shift(grid: Grid, steps: [Step], x: Int) {
  require grid.is_square(), are_paired(steps, grid.height)
  decreases steps.size
  claim grid.after_all(steps).shifted(x) == grid.shifted(x).after_all(steps)
  claim not flip_sign(steps)

  if steps.size > 0 {
    pair = steps.size / 2 - 1
    earlier = steps[..2 * pair]
    pairs_keep_shift(grid, earlier, x)
    if steps[2 * pair] is :rows(operation) {
      prove steps[2 * pair + 1] == :columns(operation.counterpart())
      pair_keeps_shift(grid.after_all(earlier), operation, x)
      unfold grid.after_all(steps) 2
      unfold grid.shifted(x).after_all(steps) 2
    }
  }
}

proof fn pair_keeps_shift(grid: Grid, operation: Operation, x: Int) {
  require grid.is_square(), stays_below(operation, grid.height)

  spec moved = grid.after_rows(operation).after_columns(operation.counterpart())
  spec shifted_first = grid.shifted(x).after_rows(operation).after_columns(operation.counterpart())
  claim moved.shifted(x) == shifted_first

  prove every i in 0..grid.height {
    every j in 0..grid.width { moved.shifted(x).at(i, j) == shifted_first.at(i, j) }
  } by {
    cases operation
  }

  same_entries(moved.shifted(x), shifted_first)
}
