import tidymatrix { Vector, WorkedEigenvectors, work_eigenvectors }
import ../src/matrix { matrix_of }
import ../src/oracle { widened }
import ./by_hand { check_same, down, up }
import ./helpers { rows_of, steps_of }
import ./samples { Sample }
import ./worked_reductions { check_worked_basis }

test "eigenvectors are the null space of the matrix less the value" {
  matrix = matrix_of([[-1, -6], [3, 8]])
  worked = work_eigenvectors(matrix, 2)
  expect rows_of(worked.working.start) == widened([[-3, -6], [3, 6]])
  expect steps_of(worked.working) == ["R1 -> R1 / 3", "R2 -> R2 / 3", "R2 -> R2 + R1", "R1 -> -R1"]
  expect worked.vectors == widened([[-2, 1]])
  expect "{worked}"
    == "Subtract 2 from the diagonal:\n{worked.working}\n\nEigenvectors for 2: [-2, 1]"
  expect work_eigenvectors(matrix, 5).vectors == widened([[-1, 1]])
}

test "a value with no eigenvectors isn't an eigenvalue" {
  worked = work_eigenvectors(matrix_of([[-1, -6], [3, 8]]), 3)
  expect rows_of(worked.working.end()) == widened([[1, 0], [0, 1]])
  expect worked.vectors.is_empty() and "{worked}".ends_with("\n\n3 isn't an eigenvalue.")
}

test "subtracting the value is exact past 64 bits" {
  worked =
    work_eigenvectors(matrix_of([[Int.max_value(), 1], [0, Int.min_value()]]), Int.min_value())
  expect "{worked.vectors}" == "[[-1, 18446744073709551615]]"
}

test "the eigenvectors of a matrix that isn't square are refused" {
  expect work_eigenvectors(matrix_of([[1, 2, 3], [4, 5, 6]]), 1) fails :not_square
  expect work_eigenvectors(matrix_of([[1], [2]]), 1) fails :not_square
}

pub fn check_worked_eigenvectors(rows: [Vector], value: Int) -> WorkedEigenvectors {
  worked = work_eigenvectors(matrix_of(rows), value)
  var start = widened(rows)
  for at in 0..rows.size { start[at][at] = start[at][at].sub_int(value) }

  paper = up(down(start, rows.size))
  check_same(worked.working, start, paper)
  check_worked_basis(start, paper.pivots, worked.vectors)
  expect worked.value == value
  expect worked.vectors.size == rows.size - oracle.shifted(rows, value).rank
  worked
}

test "any eigenvector working follows the method, and its conclusion is true" (
  sample: Sample,
  value: Int,
) {
  rows = Sample { ..sample, width: sample.height }.rows()
  _ = check_worked_eigenvectors(rows, value)
  for small in -4..=4 { _ = check_worked_eigenvectors(rows, small) }
}
