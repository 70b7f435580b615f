// With 20 to 100 rows and a limit of 9 or more, a determinant from a million to 10^15 in size has
// to be drawn within 10 seconds. This is a script because time is simulated in a test.
import tidymatrix { Request, draw_matrix, draw_system }

data Case { rows: Int, max_entry: Int, determinant: Int, is_system: Bool = false }

const reported = [
  Case { rows: 20, max_entry: 9, determinant: -1_000_000_000_039 },
  Case { rows: 20, max_entry: 9, determinant: 999_999_999_999_989, is_system: true },
  Case { rows: 100, max_entry: 9, determinant: 1_000_000_007 },
  Case { rows: 100, max_entry: 999, determinant: 1_000_000_000_039 },
]

// The package checks what it draws, so this only has to time it.
fn time_drawing(case: Case, seed: Int) -> Duration {
  Case { rows, max_entry, determinant, is_system } = case
  request = Request { rows, columns: rows, max_entry, determinant }
  started = Clock.monotonic()
  if is_system {
    _ = draw_system(request, :exactly_one, seed)
  } else {
    _ = draw_matrix(request, seed)
  }

  Clock.monotonic() - started
}

fn is_drawn_in_time(case: Case, seed: Int) -> Bool {
  elapsed = time_drawing(case, seed) catch error {
    Console.print("{case}, seed {seed}: {error}")
    return false
  }

  if elapsed > 10s { Console.print("{case}, seed {seed}: took {elapsed}") }
  elapsed <= 10s
}

fn main() -> u8 {
  for case in reported {
    for seed in 1..=3 {
      if not is_drawn_in_time(case, seed) { return 1 }
    }
  }

  0
}
