// Draws a matrix that's so simple that its answer can be read off.
import big { Integer }
import ./answer { Answer }
import ./chain_form { chain_form }
import ./dice { Dice }
import ./eigen_form { EigenForm }
import ./giveaway { is_needlessly_zero }
import ./matrix { Matrix, Vector, checked_dot }
import ./plan { Plan }
import ./spectrum { product_of, spectrum_of }
import ./step { Operation }

// A system's matrix has the right side as its last column, which the answer leaves out.
pub data SimpleForm {
  matrix: Matrix,
  answer: Answer,
  solution: Vector? = none,
  // Moves to make before any others, since the search wouldn't find them.
  opening: List<Operation> = [],
  // Whether each step on rows has to be followed by one on columns, to restore the eigenvalues.
  needs_column_steps: Bool = false,
}

// Returns none if the form that it drew needs a number that's too large for an Int. The right side
// for a chosen solution is left for chosen.stet to add.
pub fn SimpleForm.draw(plan: Plan, edit dice: Dice) -> SimpleForm? {
  form = try left_side(plan, edit dice)
  if plan.solutions is none or plan.chosen is not none { return form }
  with_right_side(form, plan, edit dice)
}

// Adds the right side that a solution gives. Returns none if that's too large for an Int.
pub fn SimpleForm.solved_by(take self, solution: Vector) -> SimpleForm? {
  var matrix = Matrix.zeros(@matrix.rows.size, @matrix.width + 1)
  for row, entries in @matrix.rows {
    for column, entry in entries { matrix.set(row, column, entry) }
    matrix.set(row, @matrix.width, try Int.of(try checked_dot(entries, solution)))
  }

  SimpleForm { ..self, matrix, solution }
}

// Picks a solution, and works the right side out from it. Returns none if that won't do.
fn with_right_side(take form: SimpleForm, plan: Plan, edit dice: Dice) -> SimpleForm? {
  // The free unknowns are usually 0. But with the eigenvalues 5 and 0, that makes the right side 5
  // times an eigenvector, which is past a limit of 9 as soon as the rows differ.
  uses_free = dice.is_unusual and plan.eigenvalues is not none
  solution = if uses_free { dice.vector(plan.columns) } else { on_pivots(form.matrix, edit dice) }
  var solved = try form.solved_by(solution)
  if plan.solutions == :no_solution {
    // The rank is below the number of rows, so the last equation reads 0 = 0 until this spoils it.
    solved.matrix.set(plan.rows - 1, plan.columns, dice.nonzero())
    solved.solution = none
    return solved
  }

  // Free unknowns can cancel the rest.
  if uses_free and is_needlessly_zero(solved.matrix.column(plan.columns), plan) { return none }
  solved
}

// Draws a vector that's 0 outside the pivots' columns. Those are independent, so above rank 0 the
// form can't send it to zero. They aren't always the first columns, as [[0, 1], [0, 0]] shows.
fn on_pivots(form: Matrix, edit dice: Dice) -> Vector {
  pivots = form.rows.filter_map(row => row.find_where(entry => entry != 0))
  var vector = List.filled(form.width, 0)
  for at, entry in dice.vector(pivots.size) { vector[pivots[at]] = entry }
  vector
}

fn left_side(plan: Plan, edit dice: Dice) -> SimpleForm? {
  if plan.eigenvalues is some(values) { return eigen_form(values, plan.rank, edit dice) }
  if not plan.is_invertible() { return reduced_form(plan, edit dice) }
  chain_form(plan, edit dice) else hermite_form(plan, edit dice)
}

fn eigen_form(values: [Int], rank: Int, edit dice: Dice) -> SimpleForm? {
  SimpleForm.with_eigenvalues(
    try EigenForm.draw(spectrum_of(values, rank), edit dice),
    values,
    rank,
  )
}

pub fn SimpleForm.with_eigenvalues(take form: EigenForm, values: [Int], rank: Int) -> SimpleForm {
  EigenForm { matrix, eigenspaces } = take form
  null_space = eigenspaces.first_where(space => space.value == 0)?.vectors else []
  answer = Answer { rank, determinant: product_of(values), null_space, eigenspaces }
  SimpleForm { matrix, answer, needs_column_steps: true }
}

// Draws a reduced row echelon form, whose pivots are in its first columns.
fn reduced_form(plan: Plan, edit dice: Dice) -> SimpleForm {
  var matrix = Matrix.zeros(plan.rows, plan.columns), null_space = List<Vector>()
  for pivot in 0..plan.rank { matrix.set(pivot, pivot, 1) }

  for free in plan.rank..plan.columns {
    var vector = List.filled(plan.columns, 0)
    vector[free] = 1
    for pivot, entry in dice.vector(plan.rank) {
      matrix.set(pivot, free, entry)
      vector[pivot] = -entry
    }

    null_space.push(vector)
  }

  determinant = if plan.rows == plan.columns { some(Integer.from_int(0)) } else { none }
  SimpleForm { matrix, answer: Answer { rank: plan.rank, determinant, null_space } }
}

// Draws a triangular form whose diagonal multiplies to the determinant. Above each pivot are
// remainders of it. Without those, row steps would leave its whole column a multiple of the pivot.
fn hermite_form(plan: Plan, edit dice: Dice) -> SimpleForm {
  determinant = plan.determinant else dice.determinant()
  var matrix = Matrix.zeros(plan.rows, plan.columns)
  for column, pivot in factors(determinant, plan.rows, edit dice) {
    matrix.set(column, column, pivot)
    for row in 0..column { matrix.set(row, column, dice.remainder_of(pivot)) }
  }

  answer = Answer { rank: plan.rank, determinant: Integer.from_int(determinant), null_space: [] }
  SimpleForm { matrix, answer }
}

// Splits a nonzero number into `count` factors. Only its two-digit divisors are shared out, and the
// last factor keeps the rest.
fn factors(number: Int, count: Size, edit dice: Dice) -> List<Int> {
  var shares = List.filled(count - 1, 1), rest = number
  for divisor in 2..100 {
    while rest % divisor == 0 {
      // Most matrices have nearly all of their determinant in the last pivot, and a tight limit may
      // leave only those.
      if dice.is_unusual and dice.below(divisor) != 0 { break }
      at = dice.below(count)
      if at == shares.size or shares[at] > (rest / divisor).abs() { break }
      shares[at] *= divisor
      rest /= divisor
    }
  }

  shares + [rest]
}
