// Up to 40 by 40, a request with eigenvalues and a chosen solution has to end within 10 seconds.
// This is a script because time is simulated in a test.
import tasks
import tidymatrix { NotFound, Request, Solutions, Vector, draw_system }

const digits = "3141592653589793238462643383279528841971"

data Case { eigenvalues: List<Int>, max_entry: Int, chosen: Vector }
type Outcome = drawn | given_up | stopped

// The package checks what it draws, so this only has to time it.
fn outcome_of(case: Case, seed: Int) -> Outcome {
  Case { eigenvalues, max_entry, chosen } = case
  request = Request { rows: chosen.size, columns: chosen.size, max_entry, eigenvalues }
  solutions: Solutions = if eigenvalues.has(0) { :infinitely_many } else { :exactly_one }
  started = Clock.monotonic()
  outcome = tasks.isolated(limits: tasks.Limits { cpu: :total(10s) }, () => {
    _ = draw_system(request, solutions, seed, solution: chosen) catch NotFound(_) {
      return Outcome.given_up
    }

    Outcome.drawn
  }) catch error {
    Console.print("{error}")
    Outcome.stopped
  }

  elapsed = Clock.monotonic() - started
  Console.print("{chosen.size} rows, limit {max_entry}, seed {seed}: {outcome} in {elapsed}")
  outcome
}

// The eigenvalues count up from 1, and the solution is the first of the digits.
fn counting(rows: Size, max_entry: Int) -> Case {
  chosen = digits.bytes[..rows].map(digit => Int(digit - '0'))
  Case { eigenvalues: List.filled_by(rows, at => at + 1), max_entry, chosen }
}

// These get stuck at each stage of the search, in attempts that are long, or short and many.
fn hopeless() -> List<Case> {
  huge = 10.pow(15)
  [
    counting(12, max_entry: 9),
    counting(25, max_entry: 16),
    Case { ..counting(40, max_entry: 9), eigenvalues: List.filled_by(40, at => at % 9 + 1) },
    Case { ..counting(40, max_entry: 9), eigenvalues: List.filled(39, 0) + [300] },
    Case {
      ..counting(40, max_entry: 1),
      eigenvalues: List.filled(39, 0) + [1],
      chosen: List.filled(40, 1),
    },
    Case { eigenvalues: List.filled(39, 0) + [20], max_entry: 2, chosen: List.filled(40, 0) },
    Case {
      eigenvalues: List.filled_by(40, at => huge - at * at),
      max_entry: huge,
      chosen: List.filled_by(40, at => huge - at),
    },
  ]
}

fn main() -> u8 {
  for seed in 1..=3 {
    if outcome_of(counting(40, max_entry: 999), seed) != :drawn { return 1 }
    if outcome_of(counting(20, max_entry: 99), seed) != :drawn { return 1 }
    if outcome_of(counting(40, max_entry: 99), seed) == :stopped { return 1 }
  }

  if hopeless().any(case => outcome_of(case, seed: 1) == :stopped) { return 1 }
  0
}
