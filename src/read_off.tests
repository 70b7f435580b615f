import big { Integer }
import ../tests/samples { two }
import ../tidymatrix { draw_matrix, draw_system }
import ./matrix { matrix_of }
import ./problem { System }

fn accepts_determinant(stated: Int?, asked: Int?, steps: List<Step> = []) -> Bool {
  answer = Answer { rank: 2, determinant: stated.map(Integer.from_int), null_space: [] }
  shows_determinant(matrix_of([[2, 1], [0, 3]]), steps, answer, Request {
    ..two,
    determinant: asked,
  })
}

test "the determinant has to be the one that's stated, and the one that was asked for" {
  expect accepts_determinant(6, asked: none) and accepts_determinant(6, asked: 6)
  expect not accepts_determinant(5, asked: none) and not accepts_determinant(none, asked: none)
  expect not accepts_determinant(6, asked: -6)
}

test "a swap or a negation changes the determinant's sign, and an addition doesn't" {
  flip = each(Step.rows(:swap(0, 1)), Step.rows(:negate(1)))
  expect accepts_determinant(-6, asked: -6, [flip]) and not accepts_determinant(6, asked: 6, [flip])
  expect accepts_determinant(6, asked: 6, [flip, :rows(:add(0, 1, 3)), :rows(:swap(1, 1)), flip])
}

fn accepts_spaces(counts: List<(Int, Int)>) -> Bool {
  spaces = counts.map(((value, multiplicity)) => Eigenspace { value, multiplicity, vectors: [] })
  has_space_for_each(spaces, [5, 2, 5])
}

test "each eigenvalue is listed once, in order, with its multiplicity" {
  expect accepts_spaces([(2, 1), (5, 2)])
  expect not accepts_spaces([(5, 2)])
  expect not accepts_spaces([(2, 1), (5, 1)])
  expect not accepts_spaces([(5, 2), (2, 1)])
  expect not accepts_spaces([(2, 1), (2, 1), (5, 2)])
  expect not accepts_spaces([(2, 1), (5, 2), (7, 0)])
}

test "only a row of zeros with a nonzero right side rules out a solution" {
  expect has_false_equation(matrix_of([[1, 2, 3], [0, 0, 4]]), unknowns: 2)
  expect not has_false_equation(matrix_of([[1, 2, 3], each([0, 0, 0], [0, 1, 4])]), unknowns: 2)
}

test "an answer can't overstate the rank by leaving out a null vector" {
  wanted = Request { rows: 3, columns: 4, max_entry: 9 }
  var problem = draw_matrix(Request { ..wanted, rank: 2 }, seed: 1)
  expect shows_rank(problem, wanted) and not shows_rank(problem, Request { ..wanted, rank: 3 })
  _ = problem.answer.null_space.pop()
  expect not shows_rank(problem, wanted)
  problem.answer.rank = 3
  expect not shows_rank(problem, wanted)
}

test "an eigenspace can't lose a vector, or repeat one" {
  wanted = Request { rows: 3, columns: 3, max_entry: 9, eigenvalues: [2, 2, 5] }
  var problem = draw_matrix(wanted, seed: 1)
  expect shows_properties(problem, wanted)
  vector = problem.answer.eigenspaces[0].vectors[0]
  problem.answer.eigenspaces[0].vectors = List.filled(each(0..=2), vector)
  expect not shows_properties(problem, wanted)
}

test "a system passes for its own number of solutions, and can't leave its solution out" {
  (count, stated) = (each(Solutions.all), each(Solutions.all))
  wanted = Request { rows: 3, columns: 3, max_entry: 9 }
  System { augmented, solution, answer, simple_form, steps } = draw_system(wanted, count, seed: 1)
  problem = Problem { matrix: augmented, answer, simple_form, steps }
  expect shows_solutions(problem, wanted, stated, solution) == (stated == count)
  if count != :no_solution { expect not shows_solutions(problem, wanted, stated, none) }
}
