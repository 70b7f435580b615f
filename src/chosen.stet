// Scrambles a form into a system that has the solution that the caller chose.
import random { Rng }
import ./draft { Draft }
import ./giveaway { prints_solution }
import ./matrix { Matrix, Vector }
import ./plan { Plan }
import ./scramble { scramble, scramble_toward }
import ./simple_form { SimpleForm }

// The form has no right side yet. Returns none if it won't do, though another might.
pub fn scramble_for(chosen: Vector, plan: Plan, form: SimpleForm, edit rng: Rng) -> Draft? {
  draft = if plan.eigenvalues is none {
    // Steps on rows alone keep a solution as it is.
    try scramble(plan, try start_for(chosen, form), edit rng)
  } else {
    // Steps on columns change it, so those are found first.
    try retaken_for(chosen, plan, try scramble_toward(chosen, plan, form, edit rng))
  }

  if prints_solution(draft.matrix.column(plan.columns), chosen) { none } else { draft }
}

// Gives the form the solution that the steps turn into the chosen one, and takes them again.
fn retaken_for(chosen: Vector, plan: Plan, coefficients: Draft) -> Draft? {
  row_steps = coefficients.steps.filter(step => step is :rows(_))
  column = Matrix.of(chosen.map(value => [value])) else panic("a system has unknowns")
  first = column.undo(row_steps) catch _ { return none }
  var draft = Draft.new(try start_for(first.column(0), coefficients.form), plan.max_entry)
  is_repeated = row_steps.all(step => step is :rows(operation) and draft.make_move(operation))
  if is_repeated { draft } else { none }
}

// A right side of zeros gives a solution away, so only the rank or the solution may force one.
fn start_for(solution: Vector, form: SimpleForm) -> SimpleForm? {
  start = try form.solved_by(solution)
  is_forced = form.answer.rank == 0 or solution.all(value => value == 0)
  if is_forced or start.matrix.column(solution.size).any(entry => entry != 0) {
    start
  } else {
    none
  }
}
