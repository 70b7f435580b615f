// A simple form for a long determinant. The usual form has a whole column of numbers as long as
// that, and with many rows, shrinking them gets stuck. This one has the determinant in its last row
// alone, and its other rows can carry that away a digit at a time. In base 3, for example:
//
//   1  3   0             1  3  0
//   0  1   3   becomes   0  1  3
//   0  0  16             2  1  1
import big { Integer }
import ./answer { Answer }
import ./dice { Dice }
import ./matrix { Matrix }
import ./plan { Plan }
import ./simple_form { SimpleForm }
import ./step { Operation }

// Saved seeds rely on the usual form with fewer rows, or a determinant that's no larger than this.
const fewest_rows = 20
const largest_short = 1_000_000

// Returns none unless the plan has a long determinant, a limit with room for its digits, and no
// chosen solution.
pub fn chain_form(plan: Plan, edit dice: Dice) -> SimpleForm? {
  determinant = try plan.determinant
  if plan.rows < fewest_rows or i128(determinant).abs() <= largest_short { return none }

  // The last right side is the whole determinant times an unknown, so a chosen one could overflow.
  base = base_for(determinant, plan.rows)
  if base > plan.max_entry or plan.chosen is not none { return none }

  last = plan.rows - 1
  var matrix = Matrix.zeros(plan.rows, plan.rows), opening = List<Operation>(), rest = determinant
  matrix.set(last, last, determinant)
  for row in reverse 0..last {
    link = dice.sign() * base
    matrix.set(row, row, 1)
    matrix.set(row, row + 1, link)

    // This leaves a digit under the link, and moves the rest one column to the left.
    rest = -(rest.mul_div(1, link, :half_even) else panic("a link is at least 2 in size"))
    if rest != 0 { opening.push(:add(last, row, rest)) }
  }

  answer = Answer { rank: plan.rank, determinant: Integer.from_int(determinant), null_space: [] }
  SimpleForm { matrix, answer, opening }
}

// Returns the least base in which the number has no more than this many digits.
fn base_for(number: Int, digits: Int) -> Int {
  var base = 2
  while base.checked_pow(digits) is some(power) and power < i128(number).abs() { base += 1 }
  base
}
