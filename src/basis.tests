import ./matrix { matrix_of }

fn is_basis(vectors: List<Vector>) -> Bool {
  shows_basis(
    matrix_of([[1, 2, 3], [0, 0, 0]]),
    [:rows(:add(1, 0, 2))],
    columns: 3,
    shift: 0,
    vectors,
  )
}

test "a null space can't be empty, short or dependent" {
  expect is_basis([[-2, 1, 0], [-3, 0, 1]]) and is_basis([[2, -1, 0], [-6, 0, 2]])
  expect not is_basis([]) and not is_basis([[-2, 1, 0]])
  expect not is_basis([[-2, 1, 0], each([-2, 1, 0], [4, -2, 0], [0, 0, 0], [1])])
}

test "eigenvectors are traced back through the steps on columns" {
  form = matrix_of([[2, 0, 0], [0, 2, 0], [0, 0, 5]])
  steps: List<Step> = [:rows(:add(0, 1, 3)), :columns(:add(1, 0, -3))]
  expect shows_basis(form, steps, columns: 3, shift: 2, [[1, 0, 0], [3, 1, 0]])
  expect not shows_basis(form, steps, columns: 3, shift: 2, [[1, 0, 0]])
  expect not shows_basis(form, steps, columns: 3, shift: 5, [])
}

test "a chain of equal eigenvalues has one eigenvector" {
  expect shows_basis(matrix_of([[4, 1], [0, 4]]), [], columns: 2, shift: 4, [[1, 0]])
}

test "tracing goes past 64 bits" {
  expect traced_back([Int.min_value()], [:columns(:negate(0))]) == [i128(1) << 63]
}
