import ./answer { Eigenspace }
import ./matrix { Vector, matrix_of }
import ./request { Request }

fn passes(null_vector: Vector, eigenvector: Vector, limit: Int = 4) -> Bool {
  space = Eigenspace { value: 5, multiplicity: 1, vectors: [eigenvector] }
  answer = Answer { rank: 1, determinant: none, null_space: [null_vector], eigenspaces: [space] }
  multiplies_out(matrix_of([[1, 2], [2, 4]]), answer, columns: 2, limit)
}

test "the audit passes a right answer, and no wrong one" {
  expect passes([2, -1], [1, 2])
  expect not passes([2, -1], [1, 2], limit: 3)
  expect not passes(each([2, 1], [0, 0], [6, -3]), [1, 2])
  expect not passes([2, -1], each([2, -1], [0, 0], [3, 6]))
  expect not passes([2, -1], [1])
}

test "a solution has to meet every equation, within the limit" {
  system = matrix_of([[1, 1, 3], [1, -1, 1]])
  expect is_solution(system, [2, 1], limit: 2)
  expect not is_solution(system, [2, 1], limit: 1)
  expect not is_solution(system, [1, 2], limit: 9)
  expect not is_solution(system, [1], limit: 9)
}

test "a right side can't be zeros or the chosen solution, unless that's zeros" {
  request = Request { rows: 2, columns: 2, max_entry: 9 }
  (zeros, copied) = (matrix_of([[7, -3, 0], [6, -2, 0]]), matrix_of([[7, -3, 2], [6, -2, 4]]))
  expect gives_solution_away(zeros, Plan.of(request, :exactly_one, each(none, [2, 4])))
  expect not gives_solution_away(zeros, Plan.of(request, :exactly_one, [0, 0]))
  expect gives_solution_away(copied, Plan.of(request, :exactly_one, [2, 4]))
  expect not gives_solution_away(copied, Plan.of(request, :exactly_one))
}
