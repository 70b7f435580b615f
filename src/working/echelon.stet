// Checks the matrix that an elimination ended at, and the null vectors that were read from it. So
// the method needs no proof of its own.
import big { Integer }
import ../algebra/grid { Grid }
import ../algebra/row_steps { have_same_solutions }
import ../algebra/staircase { staircase_is_basis }
import ../algebra/vectors { has_pivot, is_null, is_null_basis, item, leads_at, row_times }
import ./big_matrix { BigMatrix }
import ./numbers { BigVector, values_of }
import ./truth { are_pivot_columns, ends_at, vectors_of }

// The column of a row's first nonzero entry.
pub fn lead_of(matrix: BigMatrix, row: Size) -> Size? {
  require row < matrix.rows.size
  claim if result is some(column) {
    column < matrix.width and leads_at(matrix.grid(), row, column)
  }

  claim if result is none {
    every column in 0..matrix.width { matrix.grid().at(row, column) == 0 }
  }

  matrix.rows[row].value.find_where(entry => not entry.is_zero())
}

pub fn shows_null_space(end: BigMatrix, pivots: [Size], free: [Int], basis: [BigVector]) -> Bool {
  claim if result {
    is_null_basis(end.grid(), vectors_of(basis))
      and pivots.size + basis.size == end.width
      and are_pivot_columns(pivots, end.grid())
  }

  if not splits_columns(end, pivots, free) or basis.size != free.size { return false }
  if not basis.size.all_below(own => is_vector_for(end, basis[own], own, free)) { return false }

  proof staircase_is_basis(end.grid(), [], vectors_of(basis), free)
  true
}

// The first rows lead in the pivot columns, from the left, and every other column is free.
fn splits_columns(end: BigMatrix, pivots: [Size], free: [Int]) -> Bool {
  claim if result {
    pivots.size + free.size == end.width
      and (every pivot in pivots { pivot < end.width and has_pivot(end.grid(), pivot) })
      and (every at in 1..pivots.size { pivots[at - 1] < pivots[at] })
      and (every column in free { 0 <= column < end.width })
      and every column in 0..end.width {
        free.has(column) or any pivot in pivots { pivot == column }
      }
  }

  pivots.size <= end.rows.size
    and pivots.size + free.size == end.width
    and pivots.size.all_below(row => lead_of(end, row) == pivots[row])
    and pivots.size.all_below(row => row == 0 or pivots[row - 1] < pivots[row])
    and free.all(column => 0 <= column < end.width)
    and end.width.all_below(column => free.has(column) or pivots.has(Size(column)))
}

// It's a null vector that ends in its own free column, and is 0 in the others.
fn is_vector_for(end: BigMatrix, vector: [Integer], own: Size, free: [Int]) -> Bool {
  require own < free.size
  spec x = values_of(vector)
  claim if result {
    is_null(end.grid(), x)
      and ends_at(x, free[own])
      and every at in 0..free.size { (item(x, free[at]) != 0) == (at == own) }
  }

  vector.size == end.width
    and vector.find_last_where(entry => not entry.is_zero()) == free[own]
    and free.size.all_below(
      at => 0 <= free[at] < vector.size and vector[free[at]].is_zero() == (at != own)
    )
    and end.rows.size.all_below(row => row_product(end, row, vector).is_zero())
}

fn row_product(matrix: BigMatrix, row: Size, vector: [Integer]) -> Integer {
  require row < matrix.rows.size, vector.size == matrix.width
  claim result.value() == row_times(matrix.grid(), row, values_of(vector))

  var sum = Integer.from_int(0)
  for at, entry in vector {
    invariant sum.value()
      == range_list(0, at).sum(j => matrix.grid().at(row, j) * item(values_of(vector), j))

    if not entry.is_zero() { sum = sum.add(matrix.rows[row][at].mul(entry)) }
  }

  sum
}

// Each pivot is positive and alone in its unknown's column, and the rows without one are zeros.
pub spec fn is_solved_form(grid: Grid, pivots: [Size]) -> Bool {
  grid.width >= 1
    and pivots.size <= grid.height
    and (every row, pivot in pivots {
      pivot < grid.width - 1
        and grid.at(row, pivot) > 0
        and every other in 0..pivots.size { other == row or grid.at(other, pivot) == 0 }
    })
    and every row in pivots.size..grid.height {
      every column in 0..grid.width { grid.at(row, column) == 0 }
    }
}

pub fn is_solved(end: BigMatrix, pivots: [Size]) -> Bool {
  claim if result { is_solved_form(end.grid(), pivots) }

  end.width >= 1
    and pivots.size <= end.rows.size
    and pivots.all(pivot => pivot < end.width - 1)
    and pivots.size.all_below(own => pivots.size.all_below(row => {
      end.rows[row][pivots[own]].compare(Integer.from_int(0)) == Int(row == own)
    }))
    and end.rows.size.all_below(row => row < pivots.size or lead_of(end, row) is none)
}

pub fn is_triangle(square: BigMatrix) -> Bool {
  require square.rows.size == square.width
  claim if result {
    every row in 0..square.width {
      every column in 0..row { square.grid().at(row, column) == 0 }
    }
  }

  square.width.all_below(row => row.all_below(column => square.rows[row][column].is_zero()))
}

// What was read from the last matrix is true of the first.
pub proof fn null_space_carries_back(start: Grid, end: Grid, pivots: [Size], basis: [List<Int>]) {
  require have_same_solutions(start, end), is_null_basis(end, basis), are_pivot_columns(pivots, end)
  claim is_null_basis(start, basis) and are_pivot_columns(pivots, start)
}
