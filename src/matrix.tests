pub fn matrix_of(rows: List<Vector>) -> Matrix { Matrix.of(rows) else panic("not a matrix") }

test "a matrix has rows, all of one size" {
  expect Matrix.of([]) is none
  expect Matrix.of([[1, 2], [3]]) is none
  expect Matrix.of([[1, 2, 3], [4, 5, 6]])?.width == 3
}

test "each kind of step does what it says" {
  start = matrix_of([[1, 2], [3, 4]])
  expect start.apply([:rows(:add(1, 0, -3))]).rows == [[1, 2], [0, -2]]
  expect start.apply([:rows(:swap(0, 1))]).rows == [[3, 4], [1, 2]]
  expect start.apply([:rows(:negate(0))]).rows == [[-1, -2], [3, 4]]
  expect start.apply([:columns(:add(1, 0, -3))]).rows == [[1, -1], [3, -5]]
  expect start.apply([:columns(:swap(0, 1))]).rows == [[2, 1], [4, 3]]
  expect start.apply([:columns(:negate(0))]).rows == [[-1, 2], [-3, 4]]
}

test "a step that's out of range or can't be undone is refused" {
  start = matrix_of([[1, 2, 3], [4, 5, 6]])
  expect start.apply([:rows(:negate(2))]) fails :invalid_step
  expect start.apply([:columns(:swap(0, 3))]) fails :invalid_step
  expect start.apply([:rows(:add(1, 1, -1))]) fails :invalid_step
}

test "a step overflows only if its result doesn't fit" {
  most = Int.max_value()
  expect matrix_of([[most], [1]]).apply([:rows(:add(0, 1, 1))]) fails :overflow
  expect matrix_of([[Int.min_value()]]).apply([:columns(:negate(0))]) fails :overflow
  expect matrix_of([[-most, most]]).apply([:columns(:add(0, 1, 2))]).rows == [[most, most]]
}

test "a step that overflows partway changes nothing" {
  start = matrix_of([[1, 1], [1, Int.max_value()]])
  var matrix = copy start
  expect matrix.take_step(
    each(Step.rows(:add(0, 1, 1)), Step.columns(:add(0, 1, 1)))
  ) fails :overflow
  expect matrix == start
}

type LineOfThree = Int where 0 <= it < 3

test "undoing any steps restores the matrix" (
  entries: [[Int; 3]; 3],
  picks: [(Bool, LineOfThree, LineOfThree, i8)],
) {
  start = matrix_of(entries.map(row => copy row[..]))
  var matrix = copy start, steps = List<Step>()
  for (is_on_rows, first, second, times) in picks {
    operation: Operation = if first == second {
      :negate(first)
    } else if times == 0 {
      :swap(first, second)
    } else {
      :add(first, second, times)
    }

    step: Step = if is_on_rows { :rows(operation) } else { :columns(operation) }
    matrix.take_step(step) catch :overflow { continue }
    steps.push(step)
  }

  expect start.apply(steps) == matrix
  expect matrix.undo(steps) == start
}

test "a matrix prints with its columns lined up" {
  expect "{matrix_of([[1, -20], [-3, 4]])}" == " 1  -20\n-3    4"
}
