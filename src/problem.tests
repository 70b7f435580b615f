import ./matrix { matrix_of }

test "a system prints as a teacher would write it" {
  augmented = matrix_of([[2, 0, -1, 7], [0, -1, 3, -2], [-4, 1, 0, 0], [0, 0, 0, 5]])
  answer = Answer { rank: 3, determinant: none, null_space: [] }
  system = System { augmented, solution: none, answer, simple_form: augmented, steps: [] }
  expect "{system}" == "2 x1 - x3 = 7\n-x2 + 3 x3 = -2\n-4 x1 + x2 = 0\n0 = 5"
}
