import big { Integer }
import ./answer { Eigenspace }
import ./matrix { matrix_of }

pub fn diagonal_form(first: Int, second: Int) -> SimpleForm {
  eigenspaces: List<Eigenspace> = [
    Eigenspace { value: first, multiplicity: 1, vectors: [[1, 0]] },
    Eigenspace { value: second, multiplicity: 1, vectors: [[0, 1]] },
  ]

  determinant = Integer.from_int(first).mul_int(second)
  answer = Answer { rank: 2, determinant, null_space: [], eigenspaces }
  matrix = matrix_of([[first, 0], [0, second]])
  SimpleForm { matrix, answer, needs_column_steps: true }
}

test "a move keeps the eigenvalues, and carries the eigenvectors along" {
  var draft = Draft.new(diagonal_form(2, 5))
  expect draft.make_move(:add(0, 1, -2))
  expect draft.steps == [:rows(:add(0, 1, -2)), :columns(:add(1, 0, 2))]
  expect draft.matrix.rows == [[2, -6], [0, 5]]
  expect draft.answer().eigenspaces.map(space => space.vectors) == [[[1, 0]], [[2, -1]]]
}
