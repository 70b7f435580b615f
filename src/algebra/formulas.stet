// Solving each row of a reduced system for its pivot gives all the solutions, and no others.
import ../matrix { Matrix }
import ../working/equations { Formula, Unknown }
import ../working/numbers { values_of }
import ../working/truth { describe_solutions, meets, meets_all }
import ./grid { Grid }
import ./row_steps { have_same_solutions }
import ./solutions { has_solutions, satisfies, solution_extends_to_null }
import ./steps { left_part }
import ./vectors { Fractions, has_pivot, is_null, item, pivot_forces_zero, row_times }

// The formula is the row, with its other unknowns moved to the right side.
pub spec fn restates(formula: Formula, column: Int, grid: Grid, row: Int) -> Bool {
  count = grid.width - 1
  0 <= column < count
    and formula.scale.value() == grid.at(row, column)
    and formula.constant.value() == grid.at(row, count)
    and formula.coefficients.size == count
    and every at in 0..count {
      formula.coefficients[at].value() == if at == column { 0 } else { -grid.at(row, at) }
    }
}

// Each of the first rows is restated for its pivot, there are no other formulas, and the other rows
// are zeros.
pub spec fn restate_rows(unknowns: [Unknown], pivots: [Size], grid: Grid) -> Bool {
  unknowns.size == grid.width - 1
    and pivots.size <= grid.height
    and (every row, pivot in pivots {
      pivot < unknowns.size
        and unknowns[pivot] is :fixed(formula)
        and restates(formula, pivot, grid, row)
    })
    and (every column, unknown in unknowns {
      unknown is :free or any pivot in pivots { pivot == column }
    })
    and every row in pivots.size..grid.height {
      every column in 0..grid.width { grid.at(row, column) == 0 }
    }
}

pub proof fn formulas_give_solutions(
  augmented: Matrix,
  end: Grid,
  pivots: [Size],
  unknowns: [Unknown],
) {
  require have_same_solutions(left_part(augmented, augmented.width), end)
  require restate_rows(unknowns, pivots, end)
  claim describe_solutions(unknowns, augmented)

  prove every x: Fractions {
    if x.denominator != 0 and x.numerators.size == unknowns.size {
      satisfies(augmented, x) == meets_all(x, unknowns)
    }
  } by {
    solution_is_null_at_end(augmented, end, x)
    null_vector_meets_formulas(end, pivots, unknowns, x)
  }
}

pub proof fn false_row_leaves_none(augmented: Matrix, end: Grid) {
  require have_same_solutions(left_part(augmented, augmented.width), end)
  require end.width >= 1, has_pivot(end, end.width - 1)
  claim has_solutions(augmented, :no_solution)

  prove every x: Fractions { not satisfies(augmented, x) } by {
    if satisfies(augmented, x) {
      solution_is_null_at_end(augmented, end, x)
      pivot_forces_zero(end, x.numerators + [-x.denominator], end.width - 1)
    }
  }
}

proof fn solution_is_null_at_end(augmented: Matrix, end: Grid, x: Fractions) {
  require have_same_solutions(left_part(augmented, augmented.width), end)
  require x.denominator != 0, x.numerators.size == augmented.width - 1
  claim satisfies(augmented, x) == is_null(end, x.numerators + [-x.denominator])

  solution_extends_to_null(augmented, x)
}

proof fn null_vector_meets_formulas(grid: Grid, pivots: [Size], unknowns: [Unknown], x: Fractions) {
  require restate_rows(unknowns, pivots, grid), x.numerators.size == unknowns.size

  spec extended = x.numerators + [-x.denominator]
  claim is_null(grid, extended) == meets_all(x, unknowns)

  prove every row in 0..pivots.size {
    unknowns[pivots[row]] is :fixed(formula)
      and meets(x, pivots[row], formula) == (row_times(grid, row, extended) == 0)
  } by {
    if unknowns[pivots[row]] is :fixed(formula) {
      formula_says_the_same(formula, pivots[row], grid, row, x)
    }
  }
}

proof fn formula_says_the_same(formula: Formula, column: Int, grid: Grid, row: Int, x: Fractions) {
  require restates(formula, column, grid, row), x.numerators.size == grid.width - 1

  spec extended = x.numerators + [-x.denominator]
  claim meets(x, column, formula) == (row_times(grid, row, extended) == 0)

  count = grid.width - 1
  coefficients = values_of(formula.coefficients)
  sum_differs_at(
    range_list(0, count),
    column,
    j => grid.at(row, j) * item(extended, j),
    j => -(item(coefficients, j) * item(x.numerators, j)),
  )
  sum_scaled(
    range_list(0, count),
    -1,
    j => item(coefficients, j) * item(x.numerators, j),
    j => -(item(coefficients, j) * item(x.numerators, j)),
  )
  unfold meets(x, column, formula)
}
