// Checks a finished problem by multiplying it out, so that a slip in the search can't reach a
// class.
import big { Integer }
import ./answer { Answer, Eigenspace }
import ./matrix { Matrix, are_within }
import ./meaning { answer_holds, dot, solves, stretches }

// The matrix and the answer's vectors are within the limit, and each vector does as the answer
// says.
pub fn passes_audit(matrix: Matrix, answer: Answer, columns: Int, limit: Int) -> Bool {
  claim if result { answer_holds(matrix, answer, columns, limit) }

  matrix.is_within(limit)
    and answer.null_space.all(
      vector => is_direction(vector, columns, limit) and is_null(matrix, vector)
    )
    and answer.eigenspaces.all(space => is_eigenspace(matrix, space, columns, limit))
}

pub fn is_solution(augmented: Matrix, solution: [Int], limit: Int) -> Bool {
  claim if result { solves(augmented, solution, limit) }

  solution.size + 1 == augmented.width
    and are_within(solution, limit)
    and augmented.rows.all(row => exact_dot(row, solution).sub_int(row[solution.size]).is_zero())
}

fn is_direction(vector: [Int], size: Int, limit: Int) -> Bool {
  vector.size == size and are_within(vector, limit) and vector.any(entry => entry != 0)
}

fn is_null(matrix: Matrix, vector: [Int]) -> Bool {
  vector.size <= matrix.width and matrix.rows.all(row => exact_dot(row, vector).is_zero())
}

fn is_eigenspace(matrix: Matrix, space: Eigenspace, columns: Int, limit: Int) -> Bool {
  space.vectors.all(
    vector => is_direction(vector, columns, limit) and is_stretched(matrix, vector, space.value)
  )
}

fn is_stretched(matrix: Matrix, vector: [Int], factor: Int) -> Bool {
  claim if result { stretches(matrix, vector, factor) }

  if vector.size != matrix.rows.size or vector.size > matrix.width { return false }
  for at, row in matrix.rows {
    stretched = Integer.from_i128(i128(factor) * vector[at])
    if not exact_dot(row, vector).sub(stretched).is_zero() { return false }
  }

  true
}

fn exact_dot(row: [Int], vector: [Int]) -> Integer {
  require vector.size <= row.size
  claim result.value() == dot(row, vector)

  var sum = Integer.from_int(0)
  for at, entry in vector {
    invariant sum.value() == dot(row, vector[..at])

    sum = sum.add(Integer.from_i128(i128(row[at]) * entry))
  }

  sum
}
