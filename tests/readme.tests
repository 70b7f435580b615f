import tidymatrix { Request, draw_matrix, draw_system, work_system }

test "the README's first problem and its key are what it shows" {
  system = draw_system(Request { rows: 2, columns: 2, max_entry: 9 }, :exactly_one, seed: 1)
  expect "{system}" == "2 x1 - x2 = -1\n-3 x1 + 2 x2 = 2"
  expect "{work_system(system.augmented)}".split_text("\n\n").list() == [
    " 2  -1  -1\n-3   2   2",
    "R2 -> 2 R2 + 3 R1\n2  -1  -1\n0   1   1",
    "R1 -> R1 + R2\n2  0  0\n0  1  1",
    "R1 -> R1 / 2\n1  0  0\n0  1  1",
    "x1 = 0\nx2 = 1",
  ]
}

test "the README's eigenvalues draw what it shows" {
  request = Request { rows: 3, columns: 3, max_entry: 9, eigenvalues: [1, 2, 4] }
  problem = draw_matrix(request, seed: 1)
  expect "{problem.matrix}" == "-5  -5  -4\n 0   8   2\n 9  -3   4"
  spaces = problem.answer.eigenspaces.map(space => "{space.value}: {space.vectors}")
  expect spaces == ["1: [[3, 2, -7]]", "2: [[1, 1, -3]]", "4: [[1, 3, -6]]"]
}

test "the README's chosen solution draws what it shows" {
  request = Request { rows: 3, columns: 3, max_entry: 9 }
  first = draw_system(request, :exactly_one, seed: 1, solution: [2, -1, 3])
  expect "{first}" == "6 x1 + 6 x2 + x3 = 9\nx1 - x3 = -1\n-5 x1 - 5 x2 - x3 = -8"
  second = draw_system(request, :exactly_one, seed: 2, solution: [2, -1, 3])
  expect "{second}" == "-x1 + x3 = 1\n2 x1 - x2 = 5\nx1 - x2 = 3"
}
