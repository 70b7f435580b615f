import tidymatrix { Matrix, Request, draw_matrix, draw_system, work_system }

// This also notices a change that would give a teacher's saved seed a different problem.
test "the README's example draws what it shows" {
  square = Request { rows: 3, columns: 3, max_entry: 9 }
  problem = draw_matrix(Request { ..square, eigenvalues: [1, 2, 4] }, seed: 1)
  expect "{problem.matrix}" == "-5  -5  -4\n 0   8   2\n 9  -3   4"
  spaces = problem.answer.eigenspaces.map(space => "{space.value}: {space.vectors}")
  expect spaces == ["1: [[3, 2, -7]]", "2: [[1, 1, -3]]", "4: [[1, 3, -6]]"]

  system = draw_system(Request { ..square, determinant: 5 }, :exactly_one, seed: 1)
  expect "{system}" == "5 x2 - x3 = 4\n-5 x1 + 8 x2 + 2 x3 = 0\n-5 x1 + 4 x2 + 3 x3 = -3"
  expect system.solution == [2, 1, 1]
}

test "the README's working prints what it shows" {
  typed = Matrix.of([[4, 2, 6], [6, 3, 9]]) else panic("the rows differ in size")
  expect "{work_system(typed)}".split_text("\n\n").list() == [
    "4  2  6\n6  3  9",
    "R1 -> R1 / 2\n2  1  3\n6  3  9",
    "R2 -> R2 / 3\n2  1  3\n2  1  3",
    "R2 -> R2 - R1\n2  1  3\n0  0  0",
    "2 x1 = 3 - x2\nx2 is free",
  ]
}

test "the README's chosen solution draws what it shows" {
  square = Request { rows: 3, columns: 3, max_entry: 9 }
  first = draw_system(square, :exactly_one, seed: 1, solution: [2, -1, 3])
  expect "{first}" == "6 x1 + 6 x2 + x3 = 9\nx1 - x3 = -1\n-5 x1 - 5 x2 - x3 = -8"
  second = draw_system(square, :exactly_one, seed: 2, solution: [2, -1, 3])
  expect "{second}" == "-x1 + x3 = 1\n2 x1 - x2 = 5\nx1 - x2 = 3"
}
