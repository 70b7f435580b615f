// Draws a 2 by 2 system for a chosen solution, under a small limit. So few may fit that scrambling
// would miss them, or keep finding the same one. So this lists them all, picks one, and works back
// to its simple form.
import big { Integer }
import random { Rng }
import ./answer { Answer }
import ./chosen { draft_for }
import ./dice { largest_determinant }
import ./draft { Draft }
import ./eigen_form { EigenForm, with_zero_last }
import ./giveaway { is_free_of_giveaways, is_needlessly_zero, prints_solution }
import ./matrix { Matrix, Vector }
import ./plan { Plan }
import ./simple_form { SimpleForm }
import ./spectrum { spectrum_of }
import ./step { Operation, Step }

// The time that a list takes grows with the fourth power of the limit.
const largest_limit = 20

// With this many systems to pick from, none comes on more than 40 seeds of 100.
const enough_systems = 6

// This stands for a x1 + b x2 = side.
data Equation { a: Int, b: Int, side: Int }
type Pair = (Equation, Equation)

// Rank 0 leaves nothing to pick.
pub fn is_listable(plan: Plan) -> Bool {
  plan.rows == 2 and plan.columns == 2 and plan.rank > 0 and plan.max_entry <= largest_limit
}

// Returns none if no system meets the rules.
pub fn pick_from_list(chosen: Vector, plan: Plan, edit rng: Rng) -> Draft? {
  var pairs = all_pairs(chosen, plan)
  if plan.rank == 1 and plan.eigenvalues is none {
    // The reduced form's pivot will be the first column's common factor, and 1 is the simplest.
    simplest = pairs.filter(((first, second)) => first.a.gcd(second.a) == 1)
    if simplest.size >= enough_systems { pairs = simplest }
  }

  (form, steps) = origin_of(try rng.choice(pairs), plan)
  draft_for(chosen, plan, form, steps) else panic("a listed system is small, and meets the rules")
}

fn all_pairs(chosen: Vector, plan: Plan) -> List<Pair> {
  equations = all_equations(chosen, plan.max_entry)
  (low, high) = determinant_range(plan)
  is_singular = plan.rank == 1
  diagonal_sum = plan.eigenvalues.map(values => values.sum())
  var pairs = List<Pair>()
  for first in equations {
    for second in equations {
      determinant = first.a * second.b - first.b * second.a
      if low <= determinant <= high
          and (determinant == 0) == is_singular
          and (diagonal_sum is not some(sum) or first.a + second.b == sum)
          and hides_answer(first, second, chosen, plan) {
        pairs.push((first, second))
      }
    }
  }

  pairs
}

// A coefficient of 0 would leave a lone entry, which is a giveaway.
fn all_equations(chosen: Vector, limit: Int) -> List<Equation> {
  var equations = List<Equation>()
  for a in -limit..=limit {
    for b in -limit..=limit {
      side = a * chosen[0] + b * chosen[1]
      if a != 0 and b != 0 and side.abs() <= limit { equations.push(Equation { a, b, side }) }
    }
  }

  equations
}

fn determinant_range(plan: Plan) -> (Int, Int) {
  if plan.eigenvalues is some([first, second]) { return (first * second, first * second) }
  (plan.determinant else -largest_determinant, plan.determinant else largest_determinant)
}

fn hides_answer(first: Equation, second: Equation, chosen: Vector, plan: Plan) -> Bool {
  right_side = [first.side, second.side]
  not is_needlessly_zero(right_side, plan)
    and not prints_solution(right_side, chosen)
    and (plan.rank == 2 or is_free_of_giveaways([[first.a, first.b], [second.a, second.b]], plan))
}

// Returns a simple form, and the steps that lead from it to the pair's coefficients.
fn origin_of(pair: Pair, plan: Plan) -> (SimpleForm, List<Step>) {
  (first, second) = pair
  coefficients = Matrix.of([[first.a, first.b], [second.a, second.b]]) else panic("it's 2 by 2")
  values = plan.eigenvalues else {
    steps = moves_to(first.a, second.a).map(move => Step.rows(move))
    return (form_of(undone(coefficients, steps), plan.rank), steps)
  }

  // A matrix is triangular if it has the eigenvector (1, 0).
  order = with_zero_last(spectrum_of(values, plan.rank))
  moves = moves_to(first.b, order[0].value - first.a)
  steps = moves.flat_map(move => [Step.rows(move), Step.columns(move.counterpart())])
  triangle = EigenForm.of(undone(coefficients, steps), order) else panic("the entries are small")
  (SimpleForm.with_eigenvalues(triangle, values, plan.rank), steps)
}

fn undone(coefficients: Matrix, steps: [Step]) -> Matrix {
  coefficients.undo(steps) catch _ { panic("the entries are small") }
}

// Returns the additions that lead to a column of two entries from one that has their common factor
// above a 0. It's Euclid's algorithm, run backward.
fn moves_to(take top: Int, take bottom: Int) -> List<Operation> {
  var moves = List<Operation>()
  while bottom != 0 {
    // This remainder is never 0, so that the factor ends up on top.
    remainder = (top - 1).floor_mod(bottom.abs()) + 1
    if remainder != top { moves.push(:add(0, 1, (top - remainder) / bottom)) }
    top = remainder
    moves.push(:add(1, 0, bottom / top))
    bottom %= top
  }

  moves.reversed()
}

fn form_of(triangle: Matrix, rank: Int) -> SimpleForm {
  [[pivot, beside], [_, last]] = triangle.rows else panic("it's 2 by 2")
  common = pivot.gcd(beside)
  null_space: List<Vector> = if rank == 1 { [[-beside / common, pivot / common]] } else { [] }
  answer = Answer { rank, determinant: Integer.from_int(pivot * last), null_space }
  SimpleForm { matrix: triangle, answer }
}
