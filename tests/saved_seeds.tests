// A teacher who saved a seed has to get the same problem from it, with the same answer and steps.
import codec
import sha256 { sha256 }
import tidymatrix { Request, Solutions, draw_matrix, draw_system }

const three = Request { rows: 3, columns: 3, max_entry: 9 }

const requests: List<Request> = [
  three,
  Request { ..three, columns: 5, rank: 2 },
  Request { ..three, rows: 5, max_entry: 2 },
  Request { ..three, rank: 0 },
  Request { ..three, rank: 1 },
  Request { ..three, determinant: 101 },
  Request { ..three, eigenvalues: [9, -7, 4] },
  Request { ..three, eigenvalues: [0, 3, -2] },
  Request { ..three, rank: 1, eigenvalues: [0, 0, 5] },
]

fn all_that_is_drawn(request: Request, seed: Int) -> Text {
  problem = draw_matrix(request, seed)
  var text = "{problem.matrix} {problem.answer} {problem.simple_form} {problem.steps}\n"
  for solutions in Solutions.all {
    system = draw_system(request, solutions, seed) catch error {
      text.add("{error}\n")
      continue
    }

    text.add("{system} {system.solution else []} {system.answer} {system.simple_form}")
    text.add(" {system.steps}\n")
  }

  text
}

// The digest is from the package as it was before a solution could be chosen.
test "with no chosen solution, seeds draw what they always have" {
  var text = ""
  for request in requests {
    for seed in 0..50 { text.add(all_that_is_drawn(request, seed)) }
  }

  expect codec.hex(sha256(text))
    == "a10e6d1b27a3620ab52a09a1153c0dd18c0b10f573e47fcc906d3c4ab7339f01"
}

test "a 2 by 2 system, and a large determinant with few rows, are what they've always been" {
  request = Request { rows: 2, columns: 2, max_entry: 9, eigenvalues: [1, 5] }
  system = draw_system(request, :exactly_one, seed: 7)
  expect system.augmented.rows == [[9, 4, -3], [-8, -3, 6]] and system.solution == [-3, 6]

  ten = Request { rows: 10, columns: 10, max_entry: 9, determinant: 1_000_000_007 }
  expect draw_matrix(ten, seed: 1).matrix.rows[0] == [-3, -2, -8, 7, 5, -1, -4, 8, 4, -3]
}

// The digest is from the package as it was before it drew long determinants in a way of their own.
test "large requests that are just short of a long determinant draw what they always have" {
  twenty = Request { rows: 20, columns: 20, max_entry: 99 }
  var text = ""
  for request in [
    Request { ..twenty, determinant: 1_000_000 },
    Request { ..twenty, determinant: -1_000_000 },
    Request { ..twenty, rows: 19, columns: 19, determinant: 1_000_003 },
    Request { ..twenty, determinant: 1_048_576 * 3, eigenvalues: List.filled(19, 2) + [6] },
  ] {
    for seed in 0..10 { text.add(all_that_is_drawn(request, seed)) }
  }

  expect codec.hex(sha256(text))
    == "e26b24f6472fdebb6753779737f58f30089536dcee32758c1ee0098b9ed9c3fc"
}
