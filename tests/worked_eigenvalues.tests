import tidymatrix {
  Problem, Request, Step, System, draw_matrix, draw_system, work_eigenvalues, work_eigenvectors,
  work_system_eigenvalues,
}
import ../src/matrix { matrix_of }
import ../src/oracle { widened }
import ./samples { three }

fn example() -> Problem {
  draw_matrix(Request { ..three, eigenvalues: [2, 2, 5] }, seed: 1)
}

test "a drawn problem gives its polynomial, and a working for each different eigenvalue" {
  problem = example()
  expect problem.matrix.rows == [[8, 6, -9], [6, 8, -9], [6, 6, -7]]
  expect problem.answer.eigenspaces[0].vectors == [[5, 7, 8], [4, 5, 6]]

  worked = work_eigenvalues(problem)
  (for_two, for_five) = (work_eigenvectors(problem.matrix, 2), work_eigenvectors(problem.matrix, 5))
  expect worked.eigenspaces == [for_two, for_five]
  expect for_two.vectors == widened([[-1, 1, 0], [3, 0, 2]])
  expect for_five.vectors == widened([[1, 1, 1]])
  expect "{worked}" == """
    Characteristic polynomial: t^3 - 9 t^2 + 24 t - 20 = (t - 2)^2 (t - 5)

    {for_two}

    {for_five}
    """
}

test "a drawn system gives those of its coefficients" {
  system = draw_system(Request { ..three, eigenvalues: [3, 0, -1] }, :no_solution, seed: 1)
  worked = work_system_eigenvalues(system)
  expect "{worked.polynomial}" == "t^3 - 2 t^2 - 3 t = (t + 1) t (t - 3)"
  expect worked.eigenspaces
    == [-1, 0, 3].map(value => work_eigenvectors(system.coefficients(), value))
}

test "a problem that was drawn without eigenvalues is refused" {
  request = each(three, Request { ..three, columns: 2 }, Request { ..three, rows: 1, columns: 1 })
  expect work_eigenvalues(draw_matrix(request, seed: 1)) fails :no_eigenvalues
  expect work_system_eigenvalues(draw_system(request, :exactly_one, seed: 1)) fails :no_eigenvalues
}

test "a problem that was changed is refused, and not given another matrix's polynomial" {
  problem = example()
  other =
    each(matrix_of([[8, 6, -9], [6, 8, -9], [6, 6, 7]]), matrix_of([[1], [2]]), matrix_of([[1, 2]]))
  expect work_eigenvalues(Problem { ..problem, matrix: other }) fails :not_as_drawn
  expect work_eigenvalues(Problem { ..problem, simple_form: other }) fails :not_as_drawn
  expect work_eigenvalues(Problem { ..problem, steps: [] }) fails :not_as_drawn
}

test "steps that lead to the matrix aren't enough, unless they keep a triangle's eigenvalues" {
  (triangle, swapped) = (matrix_of([[1, 2], [0, 3]]), matrix_of([[0, 3], [1, 2]]))
  steps: List<Step> = [:rows(:swap(0, 1))]
  built = Problem { ..example(), matrix: swapped, simple_form: triangle, steps }
  expect work_eigenvalues(built) fails :not_as_drawn
  expect work_eigenvalues(Problem { ..built, simple_form: swapped, steps: [] }) fails :not_as_drawn
}

test "a changed answer doesn't change the working" {
  var problem = example()
  problem.answer.eigenspaces[0].value = 7
  expect work_eigenvalues(problem) == work_eigenvalues(example())
}

test "a problem or a system that isn't square is refused" {
  (answer, wide) = (example().answer, matrix_of([[1, 2, 3]]))
  problem = Problem { matrix: wide, answer, simple_form: wide, steps: [] }
  expect work_eigenvalues(problem) fails :not_square
  system = System { augmented: wide, solution: none, answer, simple_form: wide, steps: [] }
  expect work_system_eigenvalues(system) fails :not_square
}
