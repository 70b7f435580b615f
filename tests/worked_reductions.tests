import big { Integer }
import tidymatrix { Vector, WorkedReduction, work_reduction }
import ../src/matrix { matrix_of }
import ../src/oracle { Rows, widened }
import ./by_hand { check_same, down, gcf, up }
import ./helpers { rows_of, steps_of }
import ./samples { Sample, numbered }

test "a reduction concludes with the rank, the pivots and a basis" {
  worked = work_reduction(matrix_of([[2, 3, 1, 4], [4, 6, 5, 2], [6, 9, 6, 6]]))
  expect steps_of(worked.working) == [
    "R3 -> R3 / 3", "R2 -> R2 - 2 R1", "R3 -> R3 - R1", "R2 -> R2 / 3", "R3 -> R3 - R2",
    "R1 -> R1 - R2",
  ]
  expect rows_of(worked.working.end()) == widened([[2, 3, 0, 6], [0, 0, 1, -2], [0, 0, 0, 0]])
  expect worked.rank == 2 and worked.pivot_columns == [0, 2]
  expect worked.null_space == widened([[-3, 2, 0, 0], [-3, 0, 2, 1]])
  expect "{worked}" == "{worked.working}\n\n" + """
    Rank: 2
    Pivot columns: 1, 3
    Null space basis: [-3, 2, 0, 0], [-3, 0, 2, 1]
    """
}

test "a matrix of zeros has no steps, and every column is free" {
  expect "{work_reduction(matrix_of([[0, 0], [0, 0]]))}" == """
    0  0
    0  0

    Rank: 0
    Pivot columns: none
    Null space basis: [1, 0], [0, 1]
    """
}

test "a matrix with no columns has rank 0 and an empty basis" {
  expect "{work_reduction(matrix_of([[], []]))}".ends_with(
    "Rank: 0\nPivot columns: none\nNull space basis: none"
  )
}

// Each free column has the smallest whole null vector that's positive there and 0 in the others.
pub fn check_worked_basis(start: Rows, pivots: [Size], basis: [List<Integer>]) {
  free = List.filled_by(start[0].size, column => column).filter(column => not pivots.has(column))
  expect basis.size == free.size
  for own, vector in basis {
    expect vector.size == start[0].size and gcf(vector).to_int() == 1
    for at, column in free { expect vector[column].sign() == Int(at == own) }
    for row in start {
      var sum = Integer.from_int(0)
      for at, entry in row { sum = sum.add(entry.mul(vector[at])) }
      expect sum.is_zero()
    }
  }
}

pub fn check_worked_reduction(rows: [Vector]) -> WorkedReduction {
  worked = work_reduction(matrix_of(rows))
  start = widened(rows)
  check_same(worked.working, start, up(down(start, rows[0].size)))
  expect worked.rank == oracle.rank_of(rows)

  // A pivot column is one that raises the rank of those before it.
  ranks =
    List.filled_by(rows[0].size + 1, width => oracle.rank_of(rows.map(row => copy row[..width])))
  expect worked.pivot_columns
    == List.filled_by(rows[0].size, at => at).filter(at => ranks[at + 1] > ranks[at])
  check_worked_basis(start, worked.pivot_columns, worked.null_space)
  worked
}

test "any reduction follows the method, and its conclusion is true" (sample: Sample) {
  _ = check_worked_reduction(sample.rows())
}

test "every small reduction follows the method, and its conclusion is true" {
  set_time_limit(120s)
  (height, width) = each((2, 3), (3, 2))
  for number in 0..5.pow(6) { _ = check_worked_reduction(numbered(number, height, width)) }
}
