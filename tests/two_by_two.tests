// A 2 by 2 system with a chosen solution and a small limit has few ways to be drawn, so the search
// has to find them, and share them out among the seeds.
import tidymatrix { NotFound, Request, Solutions, Vector, draw_system }
import ./rules { check_system }

const two = Request { rows: 2, columns: 2, max_entry: 9 }

// Counts how often each system comes on the seeds 1 to 100.
fn tally(request: Request, solutions: Solutions, chosen: Vector) -> Map<List<Vector>, Int> {
  var counts = Map<List<Vector>, Int>()
  for seed in 1..=100 {
    system = draw_system(request, solutions, seed, solution: chosen)
    check_system(request, solutions, system, chosen)
    counts.increment(system.augmented.rows)
  }

  counts
}

test "a class doesn't get the same equations" {
  (eigenvalues, chosen): (List<Int>, Vector) =
    each(([1, 5], [3, -1]), ([2, 5], [1, 3]), ([2, 5], [1, 2]), ([1, 4], [2, 4]))
  for _, count in tally(Request { ..two, eigenvalues }, :exactly_one, chosen) { expect count <= 40 }
}

test "a determinant is drawn when its right sides barely fit" {
  _ = tally(Request { ..two, determinant: 12 }, :exactly_one, [5, 5])
}

test "infinitely many solutions are drawn when no pivot of 1 would fit" {
  _ = tally(two, :infinitely_many, [1, 6])
}

test "the search gives up when only right sides of 0 would fit" {
  for seed in 1..=100 {
    expect draw_system(two, :infinitely_many, seed, solution: [5, 5]) fails NotFound { .. }
  }
}
