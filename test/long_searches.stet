// Up to 40 by 40, a request with eigenvalues and a chosen solution has to end within 10 seconds.
// This is a script because time is simulated in a test.
import tasks
import tidymatrix { NotFound, Request, Solutions, Vector, draw_system }
import ../tests/counting { counting_request, digits_of_pi }

data Case { request: Request, chosen: Vector }
type Outcome = drawn | given_up | stopped

// The package checks what it draws, so this only has to time it.
fn outcome_of(case: Case, seed: Int) -> Outcome {
  Case { request, chosen } = case
  is_singular = request.eigenvalues is some(values) and values.has(0)
  solutions: Solutions = if is_singular { :infinitely_many } else { :exactly_one }
  started = Clock.monotonic()
  outcome = tasks.isolated(limits: tasks.Limits { cpu: :total(10s) }, () => {
    _ = draw_system(request, solutions, seed, solution: chosen) catch NotFound(_) {
      return Outcome.given_up
    }

    Outcome.drawn
  }) catch error {
    Console.print("{error}")
    Outcome.stopped
  }

  elapsed = Clock.monotonic() - started
  Console.print(
    "{chosen.size} rows, limit {request.max_entry}, seed {seed}: {outcome} in {elapsed}"
  )
  outcome
}

fn with_pi(request: Request) -> Case { Case { request, chosen: digits_of_pi(request.rows) } }

fn forty_rows(eigenvalues: List<Int>, max_entry: Int) -> Request {
  Request { rows: 40, columns: 40, max_entry, eigenvalues }
}

// These get stuck at each stage of the search, in attempts that are long, or short and many.
fn hopeless() -> List<Case> {
  (zeros, huge) = (List.filled(39, 0), 10.pow(15))
  [
    with_pi(counting_request(12, max_entry: 9)),
    with_pi(counting_request(25, max_entry: 16)),
    with_pi(forty_rows(List.filled_by(40, at => at % 9 + 1), max_entry: 9)),
    with_pi(forty_rows(zeros + [300], max_entry: 9)),
    Case { request: forty_rows(zeros + [1], max_entry: 1), chosen: List.filled(40, 1) },
    Case { request: forty_rows(zeros + [20], max_entry: 2), chosen: List.filled(40, 0) },
    Case {
      request: forty_rows(List.filled_by(40, at => huge - at * at), max_entry: huge),
      chosen: List.filled_by(40, at => huge - at),
    },
  ]
}

fn main() -> u8 {
  for seed in 1..=3 {
    if outcome_of(with_pi(counting_request(40, max_entry: 999)), seed) != :drawn { return 1 }
    if outcome_of(with_pi(counting_request(20, max_entry: 99)), seed) != :drawn { return 1 }
    if outcome_of(with_pi(counting_request(40, max_entry: 99)), seed) == :stopped { return 1 }
  }

  if hopeless().any(case => outcome_of(case, seed: 1) == :stopped) { return 1 }
  0
}
