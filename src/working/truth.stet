// What it means for a conclusion to be true of a matrix. Only claims use these definitions.
import ../algebra/grid { Grid }
import ../algebra/vectors { Numbers, is_null, is_null_basis }
import ./numbers { BigVector, values_of }
import ./reduction { WorkedReduction }

pub spec fn is_true_reduction(worked: WorkedReduction, grid: Grid) -> Bool {
  worked.working.start.grid() == grid
    and is_null_basis(grid, vectors_of(worked.null_space))
    and worked.rank == grid.width - worked.null_space.size
    and worked.rank == worked.pivot_columns.size
    and are_pivot_columns(worked.pivot_columns, grid)
}

pub spec fn vectors_of(vectors: [BigVector]) -> [List<Int>] {
  vectors.map(vector => values_of(vector))
}

// They're the columns that aren't a mix of earlier ones, from the left.
pub spec fn are_pivot_columns(pivots: [Size], grid: Grid) -> Bool {
  (every pivot in pivots { pivot < grid.width })
    and (every at in 1..pivots.size { pivots[at - 1] < pivots[at] })
    and every column in 0..grid.width {
      (any pivot in pivots { pivot == column }) != is_mix_of_earlier(grid, column)
    }
}

pub spec fn is_mix_of_earlier(grid: Grid, column: Int) -> Bool {
  opaque
  any x: Numbers { is_null(grid, x.items) and ends_at(x.items, column) }
}

// The vector's last nonzero entry is in this column.
pub spec fn ends_at(x: [Int], column: Int) -> Bool {
  0 <= column < x.size and x[column] != 0 and every later in column + 1..x.size { x[later] == 0 }
}
