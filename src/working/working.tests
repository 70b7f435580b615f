import ../matrix { matrix_of }
import ./numbers { whole }

test "a working shows its start, and each step with the matrix after it" {
  var working = Working.new(BigMatrix.of(matrix_of([[3, 1], [4, -6]])))
  expect working.end() == working.start
  working.take_step(:divide(1, whole(2)))
  working.take_step(:swap(0, 1))
  working.take_step(:combine(1, whole(2), 0, whole(-3)))
  expect working.end() == BigMatrix.of(matrix_of([[2, -3], [0, 11]]))
  expect "{working}" == """
    3   1
    4  -6

    R2 -> R2 / 2
    3   1
    2  -3

    R1 <-> R2
    2  -3
    3   1

    R2 -> 2 R2 - 3 R1
    2  -3
    0  11
    """
}

test "a step may take an entry past 64 bits" {
  var working = Working.new(BigMatrix.of(matrix_of([[Int.max_value()], [Int.min_value()]])))
  working.take_step(:combine(0, whole(3), 1, whole(-1)))
  expect "{working.end().rows[0][0]}" == "36893488147419103229"
}
