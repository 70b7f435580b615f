// The determinant, and what changing a column does to it.
import ../meaning { swapped }
import ./grid { Grid, grid_of, same_entries, skipping }
import ./sums { sum_differs_at_two, sum_is_linear }

pub spec fn determinant(grid: Grid) -> Int {
  opaque
  expansion(grid, grid.height)
}

// Laplace's expansion along the last row. The size is passed to show that the recursion ends.
spec fn expansion(grid: Grid, size: Int) -> Int {
  opaque

  decreases size

  if size <= 0 { return 1 }
  last = size - 1
  range_list(0, size).sum(
    column => signed(
      last + column,
      grid.at(last, column) * expansion(grid.minor(last, column), last),
    )
  )
}

// Multiplies by -1 to the power of `place`.
pub spec fn signed(place: Int, number: Int) -> Int {
  if place % 2 == 0 { number } else { -number }
}

// One entry's part in an expansion.
pub spec fn term(grid: Grid, row: Int, column: Int) -> Int {
  signed(row + column, grid.at(row, column) * determinant(grid.minor(row, column)))
}

pub proof fn expands_along_last_row(grid: Grid) {
  require grid.height > 0
  claim determinant(grid)
    == range_list(0, grid.height).sum(column => term(grid, grid.height - 1, column))

  last = grid.height - 1
  unfold determinant(grid)
  prove every column in 0..grid.height {
    determinant(grid.minor(last, column)) == expansion(grid.minor(last, column), last)
  }
}

// The three are alike except in one column, where the last is a mix of the other two.
pub spec fn mixes_column(
  column: Int,
  a: Int,
  first: Grid,
  b: Int,
  second: Grid,
  mixed: Grid,
) -> Bool {
  first.has_shape_of(mixed) and second.has_shape_of(mixed) and every i in 0..mixed.height {
    every j in 0..mixed.width {
      if j == column {
        mixed.at(i, j) == a * first.at(i, j) + b * second.at(i, j)
      } else {
        mixed.at(i, j) == first.at(i, j) and mixed.at(i, j) == second.at(i, j)
      }
    }
  }
}

pub proof fn is_linear_in_column(
  column: Int,
  a: Int,
  first: Grid,
  b: Int,
  second: Grid,
  mixed: Grid,
) {
  require mixed.is_square(), 0 <= column < mixed.width
  require mixes_column(column, a, first, b, second, mixed)
  decreases mixed.height
  claim determinant(mixed) == a * determinant(first) + b * determinant(second)

  last = mixed.height - 1
  prove every j in 0..mixed.height {
    term(mixed, last, j) == a * term(first, last, j) + b * term(second, last, j)
  } by {
    if j == column {
      same_entries(first.minor(last, j), mixed.minor(last, j))
      same_entries(second.minor(last, j), mixed.minor(last, j))
      prove mixed.at(last, j) == a * first.at(last, j) + b * second.at(last, j)
    } else {
      moved = if j < column { column - 1 } else { column }
      is_linear_in_column(
        moved,
        a,
        first.minor(last, j),
        b,
        second.minor(last, j),
        mixed.minor(last, j),
      )
      prove mixed.at(last, j) == first.at(last, j) and mixed.at(last, j) == second.at(last, j)
    }
  }

  sum_is_linear(
    mixed.height,
    a,
    j => term(first, last, j),
    b,
    j => term(second, last, j),
    j => term(mixed, last, j),
  )
  expands_along_last_row(first)
  expands_along_last_row(second)
  expands_along_last_row(mixed)
}

pub spec fn swaps_columns(first: Int, second: Int, before: Grid, after: Grid) -> Bool {
  after.has_shape_of(before) and every i in 0..before.height {
    every j in 0..before.width { after.at(i, j) == before.at(i, swapped(j, first, second)) }
  }
}

proof fn swapping_neighbors_negates(left: Int, before: Grid, after: Grid) {
  require before.is_square(),
    0 <= left < before.width - 1,
    swaps_columns(left, left + 1, before, after)
  decreases before.height
  claim determinant(after) == -determinant(before)

  // The two columns' terms trade places, and the others' minors have neighbors swapped.
  last = before.height - 1
  same_entries(after.minor(last, left), before.minor(last, left + 1))
  same_entries(after.minor(last, left + 1), before.minor(last, left))
  prove term(after, last, left) == -term(before, last, left + 1)
  prove term(after, last, left + 1) == -term(before, last, left)
  prove every j in 0..before.height {
    j == left or j == left + 1 or term(after, last, j) == -term(before, last, j)
  } by {
    moved = if j < left { left - 1 } else { left }
    swapping_neighbors_negates(moved, before.minor(last, j), after.minor(last, j))
    prove after.at(last, j) == before.at(last, j)
  }

  sum_differs_at_two(
    before.height,
    left,
    left + 1,
    j => term(after, last, j),
    j => -term(before, last, j),
  )
  expands_along_last_row(before)
  expands_along_last_row(after)
}

pub proof fn swapping_columns_negates(left: Int, right: Int, before: Grid, after: Grid) {
  require before.is_square(),
    0 <= left < right < before.width,
    swaps_columns(left, right, before, after)
  decreases right - left
  claim determinant(after) == -determinant(before)

  if right == left + 1 {
    swapping_neighbors_negates(left, before, after)
  } else {
    // Move the right one a place nearer, swap them there, and move back.
    size = before.height
    nearer = grid_of(size, size, (i, j) => before.at(i, swapped(j, right - 1, right)))
    traded = grid_of(size, size, (i, j) => nearer.at(i, swapped(j, left, right - 1)))
    swapping_neighbors_negates(right - 1, before, nearer)
    swapping_columns_negates(left, right - 1, nearer, traded)
    swapping_neighbors_negates(right - 1, traded, after)
  }
}

// The target column becomes `scale` times itself, plus `times` times the source.
pub proof fn combining_columns_scales(
  target: Int,
  scale: Int,
  source: Int,
  times: Int,
  before: Grid,
  after: Grid,
) {
  require before.is_square(), after.has_shape_of(before)
  require 0 <= target < before.width, 0 <= source < before.width, target != source
  require every i in 0..before.height {
    every j in 0..before.width {
      was = before.at(i, j)
      after.at(i, j) == if j == target { scale * was + times * before.at(i, source) } else { was }
    }
  }

  claim determinant(after) == scale * determinant(before)

  // The part that's added has two equal columns, so it's its own negative.
  size = before.height
  added = grid_of(size, size, (i, j) => before.at(i, if j == target { source } else { j }))
  swapping_columns_negates(min(target, source), max(target, source), added, added)
  is_linear_in_column(target, scale, before, times, added, after)
}

proof fn expands_along_last_column(grid: Grid) {
  require grid.is_square(), grid.height > 0
  decreases grid.height
  claim determinant(grid) == range_list(0, grid.height).sum(row => term(grid, row, grid.height - 1))

  // Apart from the corner's term, both expansions expand again into the same double sum.
  last = grid.height - 1
  others = range_list(0, last)
  prove every j in others {
    term(grid, last, j) == others.sum(i => double_term(grid, i, j))
  } by {
    minor = grid.minor(last, j)
    factor = signed(last + j, grid.at(last, j))
    expands_along_last_column(minor)
    prove every i in others { double_term(grid, i, j) == factor * term(minor, i, last - 1) } by {
      minors_commute(grid, i, j)
      prove minor.at(i, last - 1) == grid.at(i, last)
    }

    sum_scaled(others, factor, i => term(minor, i, last - 1), i => double_term(grid, i, j))
  }

  prove every i in others {
    term(grid, i, last) == others.sum(j => double_term(grid, i, j))
  } by {
    minor = grid.minor(i, last)
    factor = signed(i + last, grid.at(i, last))
    expands_along_last_row(minor)
    prove every j in others { double_term(grid, i, j) == factor * term(minor, last - 1, j) } by {
      minors_commute(grid, i, j)
      prove minor.at(last - 1, j) == grid.at(last, j)
    }

    sum_scaled(others, factor, j => term(minor, last - 1, j), j => double_term(grid, i, j))
  }

  sum_by_rows_or_columns(
    others,
    others,
    (i, j) => double_term(grid, i, j),
    i => term(grid, i, last),
    j => term(grid, last, j),
  )
  expands_along_last_row(grid)
}

spec fn double_term(grid: Grid, row: Int, column: Int) -> Int {
  last = grid.height - 1
  rest = determinant(grid.minor(last, last).minor(row, column))
  signed(row + column + 1, grid.at(row, last) * grid.at(last, column) * rest)
}

proof fn minors_commute(grid: Grid, row: Int, column: Int) {
  require grid.is_square(), 0 <= row < grid.height - 1, 0 <= column < grid.height - 1

  spec last = grid.height - 1
  spec rest = grid.minor(last, last).minor(row, column)
  claim grid.minor(last, column).minor(row, last - 1) == rest
  claim grid.minor(row, last).minor(last - 1, column) == rest

  // The rest is the grid without the given row and column, and without its last ones.
  prove every i in 0..last - 1 {
    every j in 0..last - 1 {
      rest.at(i, j) == grid.at(skipping(row, i), skipping(column, j))
    }
  }

  // Either order leaves out the same two rows and two columns.
  same_entries(grid.minor(last, column).minor(row, last - 1), rest)
  same_entries(grid.minor(row, last).minor(last - 1, column), rest)
}

pub proof fn transposing_keeps_determinant(grid: Grid) {
  require grid.is_square()
  decreases grid.height
  claim determinant(grid.transposed()) == determinant(grid)

  if grid.height > 0 {
    last = grid.height - 1
    prove every i in 0..grid.height { term(grid.transposed(), last, i) == term(grid, i, last) } by {
      same_entries(grid.transposed().minor(last, i), grid.minor(i, last).transposed())
      transposing_keeps_determinant(grid.minor(i, last))
    }

    expands_along_last_row(grid.transposed())
    expands_along_last_column(grid)
  }
}
