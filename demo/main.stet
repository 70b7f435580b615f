// Prints a worksheet of three problems, and then its answer key. Each seed gives a different one.
import tidymatrix {
  Request, draw_matrix, draw_system, work_determinant, work_eigenvalues, work_system,
}

fn main() -> u8 {
  seed = match Env.args() {
    [] => some(Random.below(1_000_000))
    [argument] => argument.to_int()
    else => none
  }

  number = seed else {
    Log.line("the only argument is a seed, which is a whole number")
    return 2
  }

  Console.print(worksheet(number))
  0
}

fn worksheet(seed: Int) -> Text {
  square = Request { rows: 3, columns: 3, max_entry: 9 }
  first = draw_matrix(Request { ..square, determinant: 14 }, seed)
  second = draw_matrix(Request { ..square, eigenvalues: [-1, 2, 3] }, seed)
  third = draw_system(Request { ..square, max_entry: 20, rank: 2 }, :infinitely_many, seed)

  lines: List<Text> = [
    "Worksheet {seed}",
    "1. Find the determinant.\n{first.matrix}",
    "2. Find the eigenvalues and eigenvectors.\n{second.matrix}",
    "3. Find all the solutions.\n{third}",
    "Answers",
    "1. The determinant\n{work_determinant(first.matrix)}",
    "2. The eigenvalues and eigenvectors\n{work_eigenvalues(second)}",
    "3. The solutions\n{work_system(third.augmented)}",
  ]

  lines.join("\n\n")
}
