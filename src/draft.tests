import big { Integer }
import ./answer { Eigenspace }
import ./matrix { matrix_of }

fn diagonal(first: Int, second: Int, max_entry: Int, awaited: Vector? = none) -> Draft {
  eigenspaces: List<Eigenspace> = [
    Eigenspace { value: first, multiplicity: 1, vectors: [[1, 0]] },
    Eigenspace { value: second, multiplicity: 1, vectors: [[0, 1]] },
  ]

  determinant = Integer.from_int(first).mul_int(second)
  answer = Answer { rank: 2, determinant, null_space: [], eigenspaces }
  matrix = matrix_of([[first, 0], [0, second]])
  Draft.new(SimpleForm { matrix, answer, needs_column_steps: true }, max_entry, awaited)
}

test "a move keeps the eigenvalues, and carries the eigenvectors along" {
  var draft = diagonal(2, 5, max_entry: 9)
  expect draft.make_move(:add(0, 1, -2))
  expect draft.steps == [:rows(:add(0, 1, -2)), :columns(:add(1, 0, 2))]
  expect draft.matrix.rows == [[2, -6], [0, 5]]
  expect draft.answer().eigenspaces.map(space => space.vectors) == [[[1, 0]], [[2, -1]]]
}

test "an addition that's turned down leaves no trace but its effort" {
  var draft = diagonal(2, 5, max_entry: 5)
  expect not draft.try_addition(0, 1, -2, after => after == 0.0)
  expect draft.effort > 0
  expect draft == Draft { ..diagonal(2, 5, max_entry: 5), effort: draft.effort }
}

test "a move that overflows halfway leaves no trace" {
  var draft = diagonal(Int.max_value(), 1, max_entry: 9)
  expect not draft.make_move(:add(0, 1, 2))
  expect draft == diagonal(Int.max_value(), 1, max_entry: 9)
}

test "the limit covers the right side of an awaited solution" {
  expect not diagonal(2, 5, max_entry: 9, awaited: [1, 2]).is_within_limit()

  // These moves give [[2, -3], [0, 5]] and [[2, 3], [0, 5]], with the right sides 5, 5 and 11, 5.
  var draft = diagonal(2, 5, max_entry: 9, awaited: [4, 1])
  expect draft.is_within_limit()
  expect not draft.try_addition(0, 1, 1, after => after == 0.0)
  expect draft.try_addition(0, 1, -1, after => after == 0.0)
}

type Multiplier = Int where -3 <= it <= 3

test "an addition's excess is foretold exactly" (
  values: [i8; 2],
  numbers: [i8; 2],
  additions: [(Bool, Multiplier); 3],
) {
  awaited: Vector? = each(none, numbers.map(number => Int(number)))
  var draft = diagonal(values[0], values[1], max_entry: 9, awaited)
  for (is_upward, times) in additions {
    (target, source) = (Int(not is_upward), Int(is_upward))
    foretold = draft.excess_after(target, source, times)
    expect draft.make_move(:add(target, source, times))
    expect draft.excess_around(target, source) == foretold
  }
}
