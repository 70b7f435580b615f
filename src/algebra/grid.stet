// Matrices as mathematics has them, with entries of any size. Only claims use these.
import ../meaning { swapped }
import ../step { Operation, Step }

pub spec data Grid { height: Int, width: Int, cells: List<List<Int>> }
  where 0 <= width and cells.size == height and every row in cells { row.size == width }

pub spec fn Grid.at(self, row: Int, column: Int) -> Int {
  opaque
  if 0 <= row < @height and 0 <= column < @width { @cells[row][column] } else { 0 }
}

pub spec fn grid_of(height: Int, width: Int, entry: fn(Int, Int) -> Int) -> Grid {
  opaque

  claim result.height == max(height, 0) and result.width == max(width, 0)
  claim every row in 0..height {
    every column in 0..width { result.at(row, column) == entry(row, column) }
  }

  cells = range_list(0, height).map(row => range_list(0, width).map(column => entry(row, column)))
  Grid { height: max(height, 0), width: max(width, 0), cells }
}

pub spec fn Grid.is_square(self) -> Bool { @height == @width }

pub spec fn Grid.has_shape_of(self, other: Grid) -> Bool {
  @height == other.height and @width == other.width
}

pub spec fn Grid.transposed(self) -> Grid {
  opaque

  claim result.height == @width and result.width == @height
  claim every row in 0..@width {
    every column in 0..@height { result.at(row, column) == @at(column, row) }
  }

  grid_of(@width, @height, (row, column) => @at(column, row))
}

// Subtracts x times the identity.
pub spec fn Grid.shifted(self, x: Int) -> Grid {
  grid_of(@height, @width, (row, column) => @at(row, column) - if row == column { x } else { 0 })
}

// Leaves out one row and one column.
pub spec fn Grid.minor(self, row: Int, column: Int) -> Grid {
  opaque

  claim result.height == max(@height - 1, 0) and result.width == max(@width - 1, 0)
  claim every i in 0..@height - 1 {
    every j in 0..@width - 1 {
      result.at(i, j) == @at(skipping(row, i), skipping(column, j))
    }
  }

  grid_of(@height - 1, @width - 1, (i, j) => @at(skipping(row, i), skipping(column, j)))
}

pub spec fn skipping(gap: Int, at: Int) -> Int {
  if at < gap { at } else { at + 1 }
}

pub spec fn Grid.after_rows(self, operation: Operation) -> Grid {
  grid_of(@height, @width, (row, column) => match operation {
    :add(target, source, times) => @at(row, column)
      + if row == target { times * @at(source, column) } else { 0 }
    :swap(first, second) => @at(swapped(row, first, second), column)
    :negate(target) => if row == target { -@at(row, column) } else { @at(row, column) }
  })
}

pub spec fn Grid.after_columns(self, operation: Operation) -> Grid {
  grid_of(@height, @width, (row, column) => match operation {
    :add(target, source, times) => @at(row, column)
      + if column == target { times * @at(row, source) } else { 0 }
    :swap(first, second) => @at(row, swapped(column, first, second))
    :negate(target) => if column == target { -@at(row, column) } else { @at(row, column) }
  })
}

pub spec fn Grid.after(self, step: Step) -> Grid {
  match step {
    :rows(operation) => @after_rows(operation)
    :columns(operation) => @after_columns(operation)
  }
}

pub spec fn Grid.after_all(self, steps: [Step]) -> Grid {
  claim result.has_shape_of(self)

  last = steps.last() else return self
  @after_all(steps[..steps.size - 1]).after(last)
}

pub proof fn same_entries(first: Grid, second: Grid) {
  require first.has_shape_of(second)
  require every row in 0..first.height {
    every column in 0..first.width { first.at(row, column) == second.at(row, column) }
  }

  claim first == second
}
