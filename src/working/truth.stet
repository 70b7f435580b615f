// What it means for a conclusion to be true of a matrix. Only claims use these definitions.
import ../algebra/determinant { determinant, signed }
import ../algebra/eigenvalues { has_eigenvalues, is_triangle_of }
import ../algebra/grid { Grid }
import ../algebra/product { product }
import ../algebra/solutions { has_solutions, satisfies }
import ../algebra/steps { left_part }
import ../algebra/vectors { Fractions, Numbers, is_null, is_null_basis, item, leads_at }
import ../matrix { Matrix }
import ./characteristic { WorkedEigenvalues }
import ./diagonal { Corrections, WorkedDeterminant }
import ./eigenvectors { WorkedEigenvectors }
import ./equations { Formula, Unknown, WorkedSystem }
import ./numbers { BigVector, values_of }
import ./reduction { WorkedReduction }
import ./working { Working, reached }

pub spec fn is_true_reduction(worked: WorkedReduction, grid: Grid) -> Bool {
  worked.working.start.grid() == grid
    and is_null_basis(grid, vectors_of(worked.null_space))
    and worked.rank == grid.width - worked.null_space.size
    and worked.rank == worked.pivot_columns.size
    and are_pivot_columns(worked.pivot_columns, grid)
}

pub spec fn vectors_of(vectors: [BigVector]) -> [List<Int>] {
  vectors.map(vector => values_of(vector))
}

// They're the columns that aren't a mix of earlier ones, from the left.
pub spec fn are_pivot_columns(pivots: [Size], grid: Grid) -> Bool {
  (every pivot in pivots { pivot < grid.width })
    and (every at in 1..pivots.size { pivots[at - 1] < pivots[at] })
    and every column in 0..grid.width {
      (any pivot in pivots { pivot == column }) != is_mix_of_earlier(grid, column)
    }
}

pub spec fn is_mix_of_earlier(grid: Grid, column: Int) -> Bool {
  opaque
  any x: Numbers { is_null(grid, x.items) and ends_at(x.items, column) }
}

// The vector's last nonzero entry is in this column.
pub spec fn ends_at(x: [Int], column: Int) -> Bool {
  0 <= column < x.size and x[column] != 0 and every later in column + 1..x.size { x[later] == 0 }
}

pub spec fn is_true_system(worked: WorkedSystem, augmented: Matrix) -> Bool {
  Working { start, stages } = worked.working
  start.grid() == left_part(augmented, augmented.width) and match worked.outcome {
    :solved(unknowns) => are_explicit(unknowns) and describe_solutions(unknowns, augmented)
    :no_solution(row, right_side) => has_solutions(augmented, :no_solution)
      and is_topmost_false_row(reached(start, stages, stages.size), row, right_side.value())
  }
}

// Each formula settles its unknown, whatever the free ones are, since it has only those in it.
pub spec fn are_explicit(unknowns: [Unknown]) -> Bool {
  every unknown in unknowns {
    if unknown is :fixed(formula) {
      formula.scale.value() > 0
        and formula.coefficients.size == unknowns.size
        and every at, other in unknowns { other is :free or formula.coefficients[at].value() == 0 }
    }
  }
}

// The solutions are just the values that meet every formula, fractions included.
pub spec fn describe_solutions(unknowns: [Unknown], augmented: Matrix) -> Bool {
  unknowns.size == augmented.width - 1 and every x: Fractions {
    if x.denominator != 0 and x.numerators.size == unknowns.size {
      satisfies(augmented, x) == meets_all(x, unknowns)
    }
  }
}

pub spec fn meets_all(x: Fractions, unknowns: [Unknown]) -> Bool {
  every column, unknown in unknowns {
    if unknown is :fixed(formula) { meets(x, column, formula) }
  }
}

pub spec fn meets(x: Fractions, column: Int, formula: Formula) -> Bool {
  opaque
  coefficients = values_of(formula.coefficients)
  terms =
    range_list(0, coefficients.size).sum(at => item(coefficients, at) * item(x.numerators, at))
  formula.scale.value() * item(x.numerators, column)
    == formula.constant.value() * x.denominator + terms
}

// The row reads 0 = right_side, which isn't 0, and no row above it is like that.
pub spec fn is_topmost_false_row(grid: Grid, row: Int, right_side: Int) -> Bool {
  last = grid.width - 1
  leads_at(grid, row, last)
    and grid.at(row, last) == right_side
    and every above in 0..row { not leads_at(grid, above, last) }
}

// The result is the determinant, and the numbers on the way do lead to it.
pub spec fn is_true_determinant(worked: WorkedDeterminant, grid: Grid) -> Bool {
  Working { start, stages } = worked.working
  diagonal = values_of(worked.diagonal)
  start.grid() == grid
    and worked.determinant.value() == determinant(grid)
    and is_triangle_of(reached(start, stages, stages.size), diagonal)
    and worked.product.value() == product(diagonal)
    and corrects(worked.corrections, worked.product.value(), determinant(grid))
}

// Making the corrections to the first number gives the second.
pub spec fn corrects(corrections: Corrections, number: Int, corrected: Int) -> Bool {
  Corrections { swaps, divisors, scales } = corrections
  product(values_of(scales)) != 0
    and signed(swaps, number * product(values_of(divisors)))
      == corrected * product(values_of(scales))
}

pub spec fn are_true_eigenvectors(worked: WorkedEigenvectors, grid: Grid, value: Int) -> Bool {
  worked.value == value
    and worked.working.start.grid() == grid.shifted(value)
    and is_null_basis(grid.shifted(value), vectors_of(worked.vectors))
}

// The roots are the eigenvalues, and each different one has its eigenvectors, from the least up.
pub spec fn are_true_eigenvalues(worked: WorkedEigenvalues, grid: Grid) -> Bool {
  WorkedEigenvalues { polynomial, eigenspaces } = worked
  has_eigenvalues(grid, polynomial.roots)
    and is_expansion(values_of(polynomial.coefficients), polynomial.roots)
    and (every root in polynomial.roots {
      any space in eigenspaces { space.value == root }
    })
    and (every at in 1..eigenspaces.size { eigenspaces[at - 1].value < eigenspaces[at].value })
    and every space in eigenspaces {
      polynomial.roots.has(space.value) and are_true_eigenvectors(space, grid, space.value)
    }
}

// The polynomial with these coefficients, highest first, is the product of t - root over the roots.
pub spec fn is_expansion(coefficients: [Int], roots: [Int]) -> Bool {
  coefficients.size == roots.size + 1 and every t: Int {
    value_at(coefficients, t) == product(roots.map(root => t - root))
  }
}

pub spec fn value_at(coefficients: [Int], t: Int) -> Int {
  last = coefficients.last() else return 0
  value_at(coefficients[..coefficients.size - 1], t) * t + last
}
