// What the audit's products say about a matrix's grid.
import ../matrix { Matrix }
import ../meaning { dot, stretches }
import ./steps { left_part }
import ./vectors { is_null, item, row_times }

pub proof fn dot_is_row_times(matrix: Matrix, row: Int, vector: [Int]) {
  require 0 <= row < matrix.rows.size, vector.size <= matrix.width

  spec grid = left_part(matrix, vector.size)
  claim dot(matrix.rows[row], vector) == row_times(grid, row, vector)
}

pub proof fn zero_products_make_null(matrix: Matrix, vector: [Int]) {
  require vector.size <= matrix.width, every row in matrix.rows { dot(row, vector) == 0 }
  claim is_null(left_part(matrix, vector.size), vector)

  prove every row in 0..matrix.rows.size {
    row_times(left_part(matrix, vector.size), row, vector) == 0
  } by {
    dot_is_row_times(matrix, row, vector)
  }
}

pub proof fn stretched_is_null(matrix: Matrix, vector: [Int], value: Int) {
  require vector.size <= matrix.width, stretches(matrix, vector, value)

  spec grid = left_part(matrix, vector.size)
  claim is_null(grid.shifted(value), vector)

  shifted = grid.shifted(value)
  prove every row in 0..matrix.rows.size { row_times(shifted, row, vector) == 0 } by {
    dot_is_row_times(matrix, row, vector)
    prove row_times(grid, row, vector) == value * vector[row]
    sum_differs_at(
      range_list(0, vector.size),
      row,
      at => grid.at(row, at) * item(vector, at),
      at => shifted.at(row, at) * item(vector, at),
    )
    unfold row_times(grid, row, vector)
  }
}
