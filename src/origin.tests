import ../tests/samples { two }
import ./matrix { Vector, matrix_of }

fn is_simple(rows: List<Vector>, wanted: Request, rank: Int, steps: List<Step> = []) -> Bool {
  has_simple_start(matrix_of(rows), steps, wanted, rank)
}

test "an invertible form has to be triangular, and of the right size" {
  expect is_simple([[2, 1], [0, 3]], two, rank: 2)
  expect not is_simple([[2, 1], [1, 3]], two, rank: 2)
  expect not is_simple([[2, 1], [0, 3], [0, 0]], two, rank: 2)
  expect not is_simple([[2], [0]], two, rank: 2)
}

test "any other form has to be reduced up to scale, apart from a right side" {
  expect is_simple([[1, 4], [0, 0]], two, rank: 1)
  expect is_simple([[1, 4, 2], [0, 0, 3]], two, rank: 1)
  expect not is_simple([[1, 4], [0, 1]], two, rank: 1)
  expect not is_simple([[1, 4], [0, 0]], two, rank: each(-1, 0, 3))
  expect not is_simple([[1, 4, 2], [0, 1, 3]], Request { ..two, columns: 3 }, rank: 2)
}

test "a simple form's pivot needn't be 1, but can't be 0" {
  expect is_simple([[2, -1, -4], [0, 0, 0]], two, rank: 1)
  expect not is_simple([[0, 1, 6], [0, 0, 0]], two, rank: 1)
}

test "pivots of 1 are asked only of a form that has to be reduced" {
  expect are_pivots_one(matrix_of([[1, 4], [0, 0]]), two, rank: 1)
  expect are_pivots_one(matrix_of([[1, 4, 2], [0, 0, 3]]), two, rank: 1)
  expect are_pivots_one(matrix_of([[2, 1], [0, 3]]), two, rank: 2)

  scaled = matrix_of([[2, 4], [0, 0]])
  expect not are_pivots_one(scaled, two, rank: 1)
  expect are_pivots_one(scaled, Request { ..two, eigenvalues: [2, 0] }, rank: 1)
}

test "without eigenvalues, the steps have to be on rows" {
  expect is_simple([[2, 1], [0, 3]], two, rank: 2, [:rows(:swap(0, 1))])
  step = each(Step.columns(:swap(0, 1)), Step.rows(:add(0, 0, 1)))
  expect not is_simple([[2, 1], [0, 3]], two, rank: 2, [step])
}

test "eigenvalues have to be on the diagonal, and each row step needs its column step" {
  wanted = Request { ..two, eigenvalues: [3, 2] }
  form: List<Vector> = [[2, 1], [0, 3]]
  expect is_simple(form, wanted, rank: 2, [:rows(:add(0, 1, 2)), :columns(:add(1, 0, -2))])
  expect not is_simple(form, wanted, rank: 2, [:rows(:add(0, 1, 2)), :columns(:add(1, 0, 2))])
  expect not is_simple(form, wanted, rank: 2, [:rows(:add(0, 1, 2))])
  expect not is_simple([[2, 1], [0, 2]], wanted, rank: 2)
}
