// The working of a drawn 30 by 30 system has to come within 10 seconds, printing included. This is
// a script because time is simulated in a test.
import tidymatrix { Request, draw_system, work_system }

fn main() -> u8 {
  for seed in 1..=3 {
    system = draw_system(Request { rows: 30, columns: 30, max_entry: 99 }, :exactly_one, seed)
    started = Clock.monotonic()
    text = "{work_system(system.augmented)}"
    elapsed = Clock.monotonic() - started

    solution = system.solution else panic("it has a solution")
    lines = List.filled_by(solution.size, at => "x{at + 1} = {solution[at]}")
    is_right = text.ends_with("\n\n" + lines.join("\n"))
    Console.print("seed {seed}: {text.size} bytes in {elapsed}, ending in its solution: {is_right}")
    if not is_right or elapsed > 10s { return 1 }
  }

  0
}
