import big { Integer }
import tidymatrix { Corrections, Vector, WorkedDeterminant, work_determinant }
import ../src/matrix { matrix_of }
import ../src/oracle { widened }
import ./by_hand { check_same, down }
import ./helpers { steps_of }
import ./samples { Sample, numbered }

test "a determinant is the diagonal's product, corrected for the steps" {
  worked = work_determinant(matrix_of([[3, 1, 2], [4, 6, 2], [5, 2, 7]]))
  expect steps_of(worked.working)
    == ["R2 -> R2 / 2", "R1 <-> R2", "R2 -> 2 R2 - 3 R1", "R3 -> 2 R3 - 5 R1", "R3 -> 7 R3 - 11 R2"]
  expect "{worked}" == "{worked.working}\n\n" + """
    Product of the diagonal: 2 * (-7) * 52 = -728
    For 1 swap, multiply by -1
    For 1 division, multiply by 2
    For 3 multiplied rows, divide by 2 * 2 * 7
    Determinant: 52
    """
}

test "corrections that aren't needed are left out, and two swaps cancel" {
  expect "{work_determinant(matrix_of([[1, 2], [3, 6]]))}".ends_with(
    "\n\nProduct of the diagonal: 1 * 0 = 0\nFor 1 division, multiply by 3\nDeterminant: 0"
  )
  expect "{work_determinant(matrix_of([[0, 0, 2], [3, 0, 0], [0, 5, 0]]))}".ends_with(
    "\n\nProduct of the diagonal: 3 * 5 * 2 = 30\nFor 2 swaps, multiply by 1\nDeterminant: 30"
  )
}

test "a determinant is exact past 64 bits" {
  most = Int.max_value()
  worked = work_determinant(matrix_of([[most, 2], [3, -most]]))
  expect steps_of(worked.working) == ["R1 <-> R2", "R2 -> 3 R2 - 9223372036854775807 R1"]
  expect "{worked.determinant}" == "-85070591730234615847396907784232501255"
}

test "the determinant of a matrix that isn't square is refused" {
  expect work_determinant(matrix_of([[1, 2, 3], [4, 5, 6]])) fails :not_square
  expect work_determinant(matrix_of([[1], [2]])) fails :not_square
}

pub fn check_worked_determinant(rows: [Vector]) -> WorkedDeterminant {
  worked = work_determinant(matrix_of(rows))
  paper = down(widened(rows), rows.size)
  check_same(worked.working, widened(rows), paper)
  expect worked.determinant == oracle.determinant_of(rows)
  expect worked.diagonal == List.filled_by(rows.size, at => paper.rows[at][at])

  // The corrections are read from the steps as they print, as a student would read them.
  var corrections = Corrections {}
  for (step, _) in paper.lines {
    match step.words().list() {
      [_, "<->", _] => corrections.swaps += 1
      [_, "->", _, "/", divisor] => corrections.divisors.push(parsed(divisor))
      [_, "->", scale, ..] if not scale.starts_with("R") => corrections.scales.push(parsed(scale))
      else => {}
    }
  }

  expect worked.corrections == corrections
  worked
}

fn parsed(digits: Str) -> Integer { Integer.parse_decimal(digits) else panic("not a number") }

test "any determinant's working follows the method, and its conclusion is true" (sample: Sample) {
  _ = check_worked_determinant(Sample { ..sample, width: sample.height }.rows())
}

test "every small determinant's working follows the method, and its conclusion is true" {
  for number in 0..5.pow(4) { _ = check_worked_determinant(numbered(number, 2, 2)) }
}
