// Scrambles a form into a system that has the solution that the caller chose.
import random { Rng }
import ./draft { Draft }
import ./giveaway { prints_solution }
import ./matrix { Matrix, Vector }
import ./plan { Plan }
import ./scramble { scramble, scramble_toward }
import ./simple_form { SimpleForm }
import ./step { Operation, Step }

// The form has no right side yet. Returns none if it won't do, though another might.
pub fn scramble_for(
  chosen: Vector,
  plan: Plan,
  form: SimpleForm,
  edit rng: Rng,
  edit effort: Int,
) -> Draft? {
  draft = if plan.eigenvalues is none {
    // Steps on rows alone keep a solution as it is.
    try scramble(plan, try start_for(chosen, form), edit rng)
  } else {
    // Steps on columns change it, so those are found first, and then taken again.
    steps = (try scramble_toward(chosen, plan, form, edit rng, edit effort)).steps
    moves = steps.filter_map(step => if step is :rows(move) { some(move) } else { none })
    try draft_for(chosen, plan, form, moves)
  }

  if prints_solution(draft.matrix.column(plan.columns), chosen) { none } else { draft }
}

// Gives the form the solution that these moves turn into the chosen one, and makes them.
pub fn draft_for(chosen: Vector, plan: Plan, form: SimpleForm, moves: [Operation]) -> Draft? {
  first = if plan.eigenvalues is none { chosen } else { try before_moves(chosen, moves) }
  var draft = Draft.new(try start_for(first, form), plan.max_entry)

  // The moves may have been chosen by a right side that was rounded.
  if moves.all(move => draft.make_move(move)) and draft.is_within_limit() { draft } else { none }
}

fn before_moves(solution: Vector, moves: [Operation]) -> Vector? {
  column = Matrix.of(solution.map(value => [value])) else panic("a system has unknowns")
  first = column.undo(moves.map(move => Step.rows(move))) catch _ { return none }
  first.column(0)
}

// A right side of zeros gives a solution away, so only the rank or the solution may force one.
fn start_for(solution: Vector, form: SimpleForm) -> SimpleForm? {
  start = try form.solved_by(solution)
  is_forced = form.answer.rank == 0 or solution.all(value => value == 0)
  if is_forced or start.matrix.column(solution.size).any(entry => entry != 0) {
    start
  } else {
    none
  }
}
