import big { Integer }
import tidymatrix { Unknown, Vector, WorkedSystem, work_system }
import ../src/matrix { matrix_of }
import ../src/oracle { widened }
import ./by_hand { check_same, down, up }
import ./helpers { rows_of, steps_of }
import ./rules { solutions_of }
import ./samples { Sample, numbered }

test "a system with one solution is worked down and then up" {
  worked = work_system(matrix_of([[0, 5, -1, 4], [-5, 8, 2, 0], [-5, 4, 3, -3]]))
  expect steps_of(worked.working) == [
    "R1 <-> R2", "R3 -> R3 - R1", "R2 <-> R3", "R3 -> 4 R3 + 5 R2", "R1 -> R1 - 2 R3",
    "R2 -> R2 - R3", "R2 -> R2 / -4", "R1 -> R1 - 8 R2", "R1 -> R1 / -5",
  ]
  expect rows_of(worked.working.stages[3].matrix)
    == widened([[-5, 8, 2, 0], [0, -4, 1, -3], [0, 0, 1, 1]])
  expect "{worked}" == "{worked.working}\n\nx1 = 2\nx2 = 1\nx3 = 1"
}

test "a free unknown is named, and the others are given in terms of it" {
  worked = work_system(matrix_of([[2, 4, 1, 7], [3, 6, -2, 0], [5, 10, -1, 7]]))
  expect steps_of(worked.working) == [
    "R2 -> 2 R2 - 3 R1", "R3 -> 2 R3 - 5 R1", "R2 -> R2 / 7", "R3 -> R3 / 7", "R3 -> R3 - R2",
    "R2 -> -R2", "R1 -> R1 - R2", "R1 -> R1 / 2",
  ]
  expect "{worked.outcome}" == "x1 = 2 - 2 x2\nx2 is free\nx3 = 3"
}

test "a pivot that isn't 1 stays on the left" {
  worked = work_system(matrix_of([[4, 2, 6], [6, 3, 9]]))
  expect steps_of(worked.working) == ["R1 -> R1 / 2", "R2 -> R2 / 3", "R2 -> R2 - R1"]
  expect "{worked.outcome}" == "2 x1 = 3 - x2\nx2 is free"
}

test "a system's working prints its start, each step and its conclusion" {
  expect "{work_system(matrix_of([[4, 2, 6], [6, 3, 9]]))}".split_text("\n\n").list() == [
    "4  2  6\n6  3  9",
    "R1 -> R1 / 2\n2  1  3\n6  3  9",
    "R2 -> R2 / 3\n2  1  3\n2  1  3",
    "R2 -> R2 - R1\n2  1  3\n0  0  0",
    "2 x1 = 3 - x2\nx2 is free",
  ]
}

test "zero terms are left out, unless there are no others" {
  worked = work_system(matrix_of([[1, 0, 0, 0, 0], [0, 1, 0, 1, 0]]))
  expect "{worked.outcome}" == "x1 = 0\nx2 = -x4\nx3 is free\nx4 is free"
  expect "{work_system(matrix_of([[0, 0]])).outcome}" == "x1 is free"
}

test "a system with no solution stops after the way down" {
  worked = work_system(matrix_of([[2, 4, 6], [3, 6, 7]]))
  expect steps_of(worked.working) == ["R1 -> R1 / 2", "R2 -> R2 - 3 R1"]
  expect "{worked.outcome}" == "There's no solution, since row 2 reads 0 = -2."
}

test "the row that's named is the topmost false one once the way down is finished" {
  worked = work_system(matrix_of([[0, 0, 5], [0, 0, 0], [0, 0, 7], [0, -2, 4]]))
  expect steps_of(worked.working) == ["R1 <-> R4"]
  expect "{worked.outcome}" == "There's no solution, since row 3 reads 0 = 7."
}

test "a system with no unknowns is refused" {
  expect work_system(matrix_of([[1], [2]])) fails :no_unknowns
  expect work_system(matrix_of([[]])) fails :no_unknowns
}

pub fn check_worked_system(rows: [Vector]) -> WorkedSystem {
  worked = work_system(matrix_of(rows))
  count = rows[0].size - 1
  coefficients = rows.map(row => copy row[..count])
  paper = down(widened(rows), count)
  match worked.outcome {
    :no_solution(row, right_side) => {
      expect solutions_of(coefficients, rows) == :no_solution
      check_same(worked.working, widened(rows), paper)
      expect row >= paper.pivots.size and paper.rows[row][count] == right_side
      expect not right_side.is_zero()
      expect paper.rows[paper.pivots.size..row].all(above => above[count].is_zero())
    }
    :solved(unknowns) => {
      check_same(worked.working, widened(rows), up(paper))
      expect unknowns.size == count
      expect unknowns.count(unknown => unknown is :fixed(_)) == oracle.rank_of(coefficients)
      for row in widened(rows) { check_substitution(row, unknowns) }
    }
  }

  worked
}

// With each formula put in for its unknown, the equation holds whatever the free unknowns are.
fn check_substitution(equation: [Integer], unknowns: [Unknown]) {
  var rest = copy equation, scale = Integer.from_int(1)
  for column, unknown in unknowns {
    :fixed(formula) = unknown else continue
    expect formula.scale.sign() == 1
    for at, other in unknowns { expect other is :free or formula.coefficients[at].is_zero() }

    share = equation[column].mul(scale)
    added = formula.coefficients + [formula.constant.neg()]
    rest = List.filled_by(rest.size, at => rest[at].mul(formula.scale).add(added[at].mul(share)))
    rest[column] = Integer.from_int(0)
    scale = scale.mul(formula.scale)
  }

  expect rest.all(entry => entry.is_zero())
}

test "any system's working follows the method, and its conclusion is true" (
  sample: Sample,
  right_side: [i8; 5],
) {
  rows = sample.rows()
  _ = check_worked_system(List.filled_by(rows.size, at => rows[at] + [Int(right_side[at])]))
  if sample.width > 1 { _ = check_worked_system(rows) }
}

test "every small system's working follows the method, and its conclusion is true" {
  set_time_limit(120s)
  (height, width) = each((2, 3), (3, 2))
  for number in 0..5.pow(6) { _ = check_worked_system(numbered(number, height, width)) }
}
