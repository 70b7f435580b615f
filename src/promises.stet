// What it means for a matrix to have the properties that were asked for, and that its answer gives.
// Only claims use these definitions.
import ./algebra/determinant { determinant }
import ./algebra/eigenvalues { has_eigenvalues }
import ./algebra/grid { Grid }
import ./algebra/steps { left_part }
import ./algebra/vectors { is_null_basis }
import ./answer { Answer, Eigenspace }
import ./matrix { Matrix }
import ./request { Request }

// A system's right side is left out.
pub spec fn has_properties(matrix: Matrix, answer: Answer, wanted: Request) -> Bool {
  grid = left_part(matrix, wanted.columns)
  keeps_rank(grid, answer, wanted)
    and keeps_determinant(grid, answer, wanted)
    and keeps_eigenvalues(grid, answer, wanted)
    and has_whole_eigenspaces(grid, answer)
}

// The rank is the number of columns, less the size of a basis of the null space.
pub spec fn keeps_rank(grid: Grid, answer: Answer, wanted: Request) -> Bool {
  is_null_basis(grid, answer.null_space)
    and answer.rank == grid.width - answer.null_space.size
    and (wanted.rank is none or wanted.rank == answer.rank)
}

pub spec fn has_whole_eigenspaces(grid: Grid, answer: Answer) -> Bool {
  every space in answer.eigenspaces { is_null_basis(grid.shifted(space.value), space.vectors) }
}

pub spec fn keeps_determinant(grid: Grid, answer: Answer, wanted: Request) -> Bool {
  if not grid.is_square() {
    return answer.determinant is none and wanted.determinant is none
  }

  answer.determinant is some(stated)
    and stated.value() == determinant(grid)
    and (wanted.determinant is none
      or (wanted.determinant is some(asked) and asked == determinant(grid)))
}

pub spec fn keeps_eigenvalues(grid: Grid, answer: Answer, wanted: Request) -> Bool {
  values = wanted.eigenvalues else return answer.eigenspaces.is_empty()
  has_eigenvalues(grid, values) and lists_each_value(answer.eigenspaces, values)
}

// There's one eigenspace for each different value, from the least up, with its multiplicity.
pub spec fn lists_each_value(spaces: [Eigenspace], values: [Int]) -> Bool {
  is_complete = every value in values {
    any space in spaces { space.value == value }
  }

  is_counted = every space in spaces { 1 <= space.multiplicity == values.count_of(space.value) }
  is_complete
    and is_counted
    and every at in 1..spaces.size { spaces[at - 1].value < spaces[at].value }
}
