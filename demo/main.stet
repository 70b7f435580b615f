// Prints a worksheet of three problems, and then its answer key. Each seed gives a different one.
import tidymatrix { Request, draw_matrix, draw_system }

fn main() -> u8 {
  seed = match Env.args() {
    [] => some(Random.below(1_000_000))
    [argument] => argument.to_int()
    else => none
  }

  number = seed else {
    Log.line("the only argument is a seed, which is a whole number")
    return 2
  }

  Console.print(worksheet(number))
  0
}

fn worksheet(seed: Int) -> Text {
  square = Request { rows: 3, columns: 3, max_entry: 9 }
  first = draw_matrix(Request { ..square, determinant: 14 }, seed)
  second = draw_matrix(Request { ..square, eigenvalues: [-1, 2, 3] }, seed)
  third = draw_system(Request { ..square, max_entry: 20, rank: 2 }, :infinitely_many, seed)

  determinant = first.answer.determinant else panic("the matrix is square")
  solution = third.solution else panic("the system has solutions")
  var lines: List<Text> = [
    "Worksheet {seed}",
    "\n1. Find the determinant.\n{first.matrix}",
    "\n2. Find the eigenvalues and eigenvectors.\n{second.matrix}",
    "\n3. Find all the solutions.\n{third}",
    "\nAnswers",
    "1. {determinant}",
    "2. "
      + second.answer.eigenspaces.map(space => "{space.value} with {space.vectors[0]}").join(", "),
    "3. {solution} + t {third.answer.null_space[0]}, by these steps:",
  ]

  for step in reverse third.steps { lines.push("   {step.inverse()}") }
  lines.push("which lead to\n{third.simple_form}")
  lines.join("\n")
}
