import tidymatrix { Answer, Request, draw_matrix }
import ../src/oracle
import ./rules { check_problem }

fn checked_answer(values: [Int], max_entry: Int = 9, rank: Int? = none, seed: Int = 1) -> Answer {
  request = Request {
    rows: values.size,
    columns: values.size,
    max_entry,
    rank,
    eigenvalues: values,
  }

  problem = draw_matrix(request, seed)
  check_problem(request, problem)
  problem.answer
}

fn vector_counts(answer: Answer) -> List<Int> {
  answer.eigenspaces.map(space => space.vectors.size)
}

test "any two or three classroom eigenvalues can be had" {
  first = each(-5..=5)
  for second in first..=5 {
    _ = checked_answer([first, second], seed: second)
    for third in second..=5 { _ = checked_answer([third, first, second], seed: third) }
  }
}

test "eigenvalues can be further apart than the limit, or beyond it" {
  _ = checked_answer([5, -5], max_entry: 4)
  _ = checked_answer([15, 0])
  _ = checked_answer([12, 3, -3])
}

test "a repeated eigenvalue has a full set of eigenvectors, unless it's the only one" {
  expect vector_counts(checked_answer([2, 5, 2])) == [2, 1]
  expect vector_counts(checked_answer([0, 5, 0], rank: 1)) == [2, 1]
  expect vector_counts(checked_answer([0, 5, 0, 2])) == [2, 1, 1]
  expect vector_counts(checked_answer([2, 2, 2])) == [1]
  expect vector_counts(checked_answer([0, 0, 0])) == [1]
}

test "repeated zero eigenvalues don't make the rows multiples of each other" {
  request = Request { rows: 3, columns: 3, max_entry: 9, eigenvalues: [0, 0, 5] }
  rows = draw_matrix(request, seed: 0).matrix.rows
  for at in 0..3 { expect oracle.rank_of([rows[at], rows[(at + 1) % 3]]) == 2 }
}

test "with room to spare, no column shows an eigenvalue" {
  request = Request { rows: 3, columns: 3, max_entry: 9, eigenvalues: [each(0, 2), 2, 5] }
  for seed in 0..100 {
    matrix = draw_matrix(request, seed).matrix
    for at in 0..3 {
      expect matrix.rows[(at + 1) % 3][at] != 0 or matrix.rows[(at + 2) % 3][at] != 0
    }
  }
}

test "a single entry is its own eigenvalue" {
  expect checked_answer([-7]).eigenspaces[0].vectors == [[1]]
}

test "zero eigenvalues go with each rank that they allow" {
  _ = checked_answer([0, 0, 0, 0], rank: each(0..=3))
  _ = checked_answer([0, 0, 0, -2], rank: each(1..=3))
}

test "a determinant past 64 bits is still exact" {
  answer = checked_answer(List.filled_by(21, at => at + 1), max_entry: 99)
  expect answer.determinant?.decimal() == "51090942171709440000"
}

test "a large matrix can have eigenvalues right up to the limit" {
  _ = checked_answer(List.filled_by(25, at => at % 19 - 9))
}

test "huge eigenvalues don't overflow" {
  _ = checked_answer([Int.max_value(), each(1, Int.max_value() / -2)], max_entry: Int.max_value())
}
