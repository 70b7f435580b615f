// Scrambles a form into a system that has the solution that the caller chose.
import random { Rng }
import ./draft { Draft }
import ./giveaway { is_needlessly_zero, prints_solution }
import ./matrix { Matrix, Vector }
import ./plan { Plan }
import ./scramble { scramble }
import ./simple_form { SimpleForm }
import ./step { Step }

// Gives a form the chosen solution, and scrambles it. The form has no right side yet, and needs no
// steps on columns. Returns none if it won't do, though another might.
pub fn scramble_for(chosen: Vector, plan: Plan, take form: SimpleForm, edit rng: Rng) -> Draft? {
  draft = try scramble(plan, try start_for(chosen, plan, form), edit rng)
  if prints_solution(draft.matrix.column(plan.columns), chosen) { none } else { draft }
}

// Gives a form the solution that these steps turn into the chosen one, and takes them. Returns none
// if the right side won't do.
pub fn draft_for(chosen: Vector, plan: Plan, take form: SimpleForm, steps: [Step]) -> Draft? {
  var draft = Draft.new(try start_for(try before_steps(chosen, steps), plan, form))
  for step in steps {
    if step is :rows(move) and not draft.make_move(move) { return none }
  }

  // The steps may have been picked by a right side that was rounded.
  if not draft.is_within(plan.max_entry) { return none }
  if prints_solution(draft.matrix.column(plan.columns), chosen) { none } else { draft }
}

// Only a step on columns changes a solution, and it does so as its counterpart changes the rows.
fn before_steps(chosen: Vector, steps: [Step]) -> Vector? {
  var column = Matrix.of(chosen.map(entry => [entry])) else panic("a system has unknowns")
  for step in reverse steps {
    :columns(operation) = step else continue
    column.take_step(:rows(operation.counterpart().inverse())) catch _ { return none }
  }

  column.column(0)
}

// Steps leave a right side of zeros as it is, so that's turned down before they're taken.
fn start_for(solution: Vector, plan: Plan, take form: SimpleForm) -> SimpleForm? {
  start = try form.solved_by(solution)
  if is_needlessly_zero(start.matrix.column(plan.columns), plan) { none } else { start }
}
