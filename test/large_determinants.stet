// With 20 to 100 rows and a limit of 9 or more, a determinant from a million to 10^15 in size has
// to be drawn within 10 seconds. This is a script because time is simulated in a test.
import random
import tidymatrix { Request, draw_matrix, draw_system }

data Case { rows: Int, max_entry: Int, determinant: Int, is_system: Bool = false }

const reported = [
  Case { rows: 20, max_entry: 9, determinant: -1_000_000_000_039 },
  Case { rows: 20, max_entry: 9, determinant: 999_999_999_999_989, is_system: true },
  Case { rows: 100, max_entry: 9, determinant: 1_000_000_007 },
  Case { rows: 100, max_entry: 999, determinant: 1_000_000_000_039 },
]

// The package checks what it draws, so this only has to time it.
fn time_drawing(case: Case, seed: Int) -> Duration {
  Case { rows, max_entry, determinant, is_system } = case
  request = Request { rows, columns: rows, max_entry, determinant }
  started = Clock.monotonic()
  if is_system {
    _ = draw_system(request, :exactly_one, seed)
  } else {
    _ = draw_matrix(request, seed)
  }

  Clock.monotonic() - started
}

fn is_drawn_in_time(case: Case, seed: Int) -> Bool {
  elapsed = time_drawing(case, seed) catch error {
    Console.print("{case}, seed {seed}: {error}")
    return false
  }

  if elapsed > 10s { Console.print("{case}, seed {seed}: took {elapsed}") }
  elapsed <= 10s
}

// Each size gets a determinant with a random number of digits, and one at each end of the range.
fn across_the_range() -> List<Case> {
  var rng = random.new(1), cases = List<Case>()
  for rows in 20..=100 {
    any_size = rng.between(1_000_000, 10.pow(rng.between(7, 15)))
    for size in [1_000_000, any_size, 10.pow(15) - rng.below(1_000)] {
      determinant = if rng.chance(0.5) { size } else { -size }
      max_entry = if rng.chance(0.75) { 9 } else { rng.between(10, 10.pow(rng.between(1, 18))) }
      cases.push(Case { rows, max_entry, determinant, is_system: rng.chance(0.5) })
    }
  }

  cases
}

fn main() -> u8 {
  for case in reported {
    for seed in 1..=3 {
      if not is_drawn_in_time(case, seed) { return 1 }
    }
  }

  for seed, case in across_the_range() {
    if not is_drawn_in_time(case, seed) { return 1 }
  }

  0
}
