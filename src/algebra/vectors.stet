// Vectors with entries of any size, and what it is for some to be a basis of a null space.
import ./grid { Grid }
import ./sums { sum_is_linear }

// `every` and `any` only go past 64 bits over a spec type.
pub spec data Numbers { items: List<Int> }
pub spec data Fractions { numerators: List<Int>, denominator: Int }

// The grid sends each vector to zero, no mix of them is zero, and every vector that it sends to
// zero is a mix of them.
pub spec fn is_null_basis(grid: Grid, vectors: [List<Int>]) -> Bool {
  opaque
  (every vector in vectors { is_null(grid, vector) })
    and are_independent(vectors, grid.width)
    and every x: Numbers { not is_null(grid, x.items) or is_in_span(x.items, vectors) }
}

pub spec fn are_independent(vectors: [List<Int>], size: Int) -> Bool {
  every weights: Numbers {
    if weights.items.size == vectors.size and is_zero(combination(weights.items, vectors, size)) {
      is_zero(weights.items)
    }
  }
}

pub spec fn is_in_span(x: [Int], vectors: [List<Int>]) -> Bool {
  opaque
  any weights: Fractions { add_up_to(weights, vectors, x) }
}

pub spec fn add_up_to(weights: Fractions, vectors: [List<Int>], x: [Int]) -> Bool {
  weights.denominator != 0 and weights.numerators.size == vectors.size and every at in 0..x.size {
    item(combination(weights.numerators, vectors, x.size), at) == weights.denominator * x[at]
  }
}

// Adds up each vector times its weight.
pub spec fn combination(weights: [Int], vectors: [List<Int>], size: Int) -> [Int] {
  decreases vectors.size
  claim result.size == max(size, 0)

  if vectors.is_empty() or weights.is_empty() { return range_list(0, size).map(_ => 0) }
  earlier = combination(weights[..weights.size - 1], vectors[..vectors.size - 1], size)
  mix(1, earlier, weights[weights.size - 1], vectors[vectors.size - 1])
}

pub spec fn mix(a: Int, x: [Int], b: Int, y: [Int]) -> [Int] {
  opaque

  claim result.size == x.size
  claim every at in 0..x.size { result[at] == a * x[at] + b * item(y, at) }

  range_list(0, x.size).map(at => a * x[at] + b * item(y, at))
}

pub spec fn is_null(grid: Grid, x: [Int]) -> Bool {
  x.size == grid.width and every row in 0..grid.height { row_times(grid, row, x) == 0 }
}

pub spec fn row_times(grid: Grid, row: Int, x: [Int]) -> Int {
  opaque
  range_list(0, grid.width).sum(column => grid.at(row, column) * item(x, column))
}

pub spec fn is_zero(x: [Int]) -> Bool {
  every at in 0..x.size { x[at] == 0 }
}

pub spec fn item(x: [Int], at: Int) -> Int {
  if 0 <= at < x.size { x[at] } else { 0 }
}

pub proof fn row_times_is_linear(grid: Grid, a: Int, x: [Int], b: Int, y: [Int]) {
  require x.size == grid.width

  spec mixed = mix(a, x, b, y)
  claim every row in 0..grid.height {
    row_times(grid, row, mixed) == a * row_times(grid, row, x) + b * row_times(grid, row, y)
  } by {
    sum_is_linear(
      grid.width,
      a,
      j => grid.at(row, j) * item(x, j),
      b,
      j => grid.at(row, j) * item(y, j),
      j => grid.at(row, j) * item(mixed, j),
    )
  }
}

// One grid's row is a mix of two rows of another.
pub proof fn product_of_mixed_row(
  grid: Grid,
  row: Int,
  known: Grid,
  a: Int,
  first: Int,
  b: Int,
  second: Int,
  x: [Int],
) {
  require grid.has_shape_of(known)
  require every j in 0..grid.width {
    grid.at(row, j) == a * known.at(first, j) + b * known.at(second, j)
  }

  claim row_times(grid, row, x) == a * row_times(known, first, x) + b * row_times(known, second, x)

  sum_is_linear(
    grid.width,
    a,
    j => known.at(first, j) * item(x, j),
    b,
    j => known.at(second, j) * item(x, j),
    j => grid.at(row, j) * item(x, j),
  )
}

// Some row has its first nonzero entry in this column.
pub spec fn has_pivot(grid: Grid, column: Int) -> Bool {
  any row in 0..grid.height { leads_at(grid, row, column) }
}

pub spec fn leads_at(grid: Grid, row: Int, column: Int) -> Bool {
  grid.at(row, column) != 0 and every earlier in 0..column { grid.at(row, earlier) == 0 }
}

// One step of back substitution.
pub proof fn pivot_forces_zero(grid: Grid, x: [Int], column: Int) {
  require is_null(grid, x), 0 <= column < grid.width, has_pivot(grid, column)
  require every later in column + 1..grid.width { x[later] == 0 }
  claim x[column] == 0

  prove every row in 0..grid.height { not leads_at(grid, row, column) or x[column] == 0 } by {
    sum_differs_at(range_list(0, grid.width), column, j => grid.at(row, j) * item(x, j), _ => 0)
    prove row_times(grid, row, x) == grid.at(row, column) * x[column]
  }
}

// A null vector that's zero in every column without a pivot is zero everywhere.
pub proof fn pivots_force_zeros(grid: Grid, x: [Int], from: Int) {
  require is_null(grid, x), 0 <= from
  require every column in 0..grid.width { x[column] == 0 or has_pivot(grid, column) }
  decreases grid.width - from
  claim every column in from..grid.width { x[column] == 0 }

  if from < grid.width {
    pivots_force_zeros(grid, x, from + 1)
    if x[from] != 0 { pivot_forces_zero(grid, x, from) }
  }
}
