// A teacher who saved a seed has to get the same problem from it, with the same answer and steps.
import codec
import sha256 { sha256 }
import tidymatrix {
  NotFound, Request, Solutions, Vector, default_attempts, draw_matrix, draw_system, work_system,
}
import ./helpers { steps_of }
import ./large { counting_system }
import ./samples { three, two }

const requests: List<Request> = [
  three,
  Request { ..three, columns: 5, rank: 2 },
  Request { ..three, rows: 5, max_entry: 2 },
  Request { ..three, rank: 0 },
  Request { ..three, rank: 1 },
  Request { ..three, determinant: 101 },
  Request { ..three, eigenvalues: [9, -7, 4] },
  Request { ..three, eigenvalues: [0, 3, -2] },
  Request { ..three, rank: 1, eigenvalues: [0, 0, 5] },
]

fn all_that_is_drawn(request: Request, seed: Int) -> Text {
  problem = draw_matrix(request, seed)
  var text = "{problem.matrix} {problem.answer} {problem.simple_form} {problem.steps}\n"
  for solutions in Solutions.all {
    system = draw_system(request, solutions, seed) catch error {
      text.add("{error}\n")
      continue
    }

    text.add("{system} {system.solution else []} {system.answer} {system.simple_form}")
    text.add(" {system.steps}\n")
  }

  text
}

// The digest is from the package as it was before a solution could be chosen.
test "with no chosen solution, seeds draw what they always have" {
  var text = ""
  for request in requests {
    for seed in 0..50 { text.add(all_that_is_drawn(request, seed)) }
  }

  expect codec.hex(sha256(text))
    == "a10e6d1b27a3620ab52a09a1153c0dd18c0b10f573e47fcc906d3c4ab7339f01"
}

test "a 2 by 2 system, and a large determinant with few rows, are what they've always been" {
  request = Request { rows: 2, columns: 2, max_entry: 9, eigenvalues: [1, 5] }
  system = draw_system(request, :exactly_one, seed: 7)
  expect system.augmented.rows == [[9, 4, -3], [-8, -3, 6]] and system.solution == [-3, 6]

  ten = Request { rows: 10, columns: 10, max_entry: 9, determinant: 1_000_000_007 }
  expect draw_matrix(ten, seed: 1).matrix.rows[0] == [-3, -2, -8, 7, 5, -1, -4, 8, 4, -3]
}

// The digest is from the package as it was before it drew long determinants in a way of their own.
test "large requests that are just short of a long determinant draw what they always have" {
  twenty = Request { rows: 20, columns: 20, max_entry: 99 }
  var text = ""
  for request in [
    Request { ..twenty, determinant: 1_000_000 },
    Request { ..twenty, determinant: -1_000_000 },
    Request { ..twenty, rows: 19, columns: 19, determinant: 1_000_003 },
    Request { ..twenty, determinant: 1_048_576 * 3, eigenvalues: List.filled(19, 2) + [6] },
  ] {
    for seed in 0..10 { text.add(all_that_is_drawn(request, seed)) }
  }

  expect codec.hex(sha256(text))
    == "e26b24f6472fdebb6753779737f58f30089536dcee32758c1ee0098b9ed9c3fc"
}

test "a seed keeps its system for a determinant" {
  system = draw_system(Request { ..three, determinant: 5 }, :exactly_one, seed: 1)
  expect "{system}" == "5 x2 - x3 = 4\n-5 x1 + 8 x2 + 2 x3 = 0\n-5 x1 + 4 x2 + 3 x3 = -3"
  expect system.solution == [2, 1, 1]
}

test "a seed keeps its listed 2 by 2 system, which takes one attempt" {
  request = Request { ..two, eigenvalues: [1, 5] }
  chosen: Vector = [3, -1]
  system = draw_system(request, :exactly_one, seed: 1, solution: chosen)
  expect system.augmented.rows == [[3, 2, 7], [2, 3, 3]]
  expect system.simple_form.rows == [[1, 2, 7], [0, 5, 10]]
  expect system.steps.map(step => "{step}") == ["R2 -> R2 - R1", "C1 -> C1 + C2"]
  expect draw_system(request, :exactly_one, seed: 1, max_attempts: 1, chosen) == system
  expect message_of_giving_up(request, chosen, max_attempts: 0)
    == "found no problem in 0 attempts: raise max_entry, or else max_attempts"
}

fn message_of_giving_up(request: Request, chosen: Vector, max_attempts: Size) -> Text? {
  _ = draw_system(request, :exactly_one, seed: 1, max_attempts, chosen) catch NotFound(failure) {
    return "{failure}"
  }

  none
}

test "a seed keeps its 2 by 2 system on each side of the largest limit that's listed" {
  (max_entry, rows): (Int, List<Vector>) =
    each((20, [[3, 4, 5], [1, 3, 0]]), (21, [[-7, -12, -9], [8, 13, 11]]))
  request = Request { ..two, max_entry, eigenvalues: [1, 5] }
  expect draw_system(request, :exactly_one, seed: 1, solution: [3, -1]).augmented.rows == rows
}

test "a seed keeps a system whose pivot isn't 1, and its working" {
  system = draw_system(two, :infinitely_many, seed: 1, solution: [1, 6])
  expect system.augmented.rows == [[4, -1, -2], [-8, 2, 4]]
  expect system.simple_form.rows == [[4, -1, -2], [0, 0, 0]]
  expect system.answer.null_space == [[1, 4]]

  worked = work_system(system.augmented)
  expect steps_of(worked.working) == ["R2 -> R2 / 2", "R2 -> R2 + R1"]
  expect "{worked.outcome}" == "4 x1 = -2 + x2\nx2 is free"
}

test "a seed keeps its system for eigenvalues and a chosen solution" {
  request = Request { ..three, eigenvalues: [1, 2, 4] }
  system = draw_system(request, :exactly_one, seed: 13, solution: [2, -1, 3])
  expect system.augmented.rows == [[8, -2, -3, 9], [6, -2, -3, 5], [2, 2, 1, 5]]
  expect system.answer.eigenspaces.flat_map(space => space.vectors)
    == [[1, -1, 3], [1, 0, 2], [2, 1, 2]]
  expect system.steps.size == 22
}

test "a seed keeps its matrix for a long determinant" {
  request = Request { rows: 20, columns: 20, max_entry: 9, determinant: 1_000_000_007 }
  problem = draw_matrix(request, seed: 1)
  expect problem.steps.size == 137
  expect problem.matrix.rows[0]
    == [-1, 3, 0, 0, 0, 0, 0, 0, -2, -8, -6, -3, -9, 0, 0, 0, -1, -1, 8, 6]
}

test "a long search keeps the number of attempts that it needs" {
  set_time_limit(120s)
  expect counting_system(30, max_entry: 99, seed: 1, max_attempts: 203) fails NotFound {
    attempts: 203,
  }

  system = counting_system(30, max_entry: 99, seed: 1, max_attempts: 204)
  expect system == counting_system(30, max_entry: 99, seed: 1)
  expect system.steps.size == 298 and system.right_side()[0] == -59
}

test "a right side that can't fit is given up and not refused, until the limit has room" {
  request = Request { rows: 1, columns: 1, max_entry: 14, determinant: 5 }
  expect message_of_giving_up(request, [3], default_attempts)
    == "found no problem in 2,000 attempts: raise max_entry, or else max_attempts"
  system = draw_system(Request { ..request, max_entry: 15 }, :exactly_one, seed: 1, solution: [3])
  expect system.augmented.rows == [[5, 15]]
}
