// The ways of drawing a problem, and when each is taken.
import random { Rng }
import ./attempts { Attempts }
import ./chosen { draft_for, scramble_for }
import ./draft { Draft }
import ./matrix { Vector }
import ./plan { Plan }
import ./scramble { scramble, scramble_toward }
import ./trial { Trial }
import ./two_by_two { is_listable, pick_from_list }

// Returns none if the search gives up.
pub fn search(plan: Plan, seed: Int, max_attempts: Size) -> Draft? {
  if max_attempts == 0 { return none }

  var rng = random.new(seed)
  match plan.chosen {
    none => draw_freely(plan, max_attempts, edit rng)
    some(chosen) if is_listable(plan) => pick_from_list(chosen, plan, edit rng)
    some(chosen) if plan.eigenvalues is none =>
      draw_right_side_first(chosen, plan, max_attempts, edit rng)
    some(chosen) => draw_right_side_last(chosen, plan, max_attempts, edit rng)
  }
}

// With no solution to end at, a system's form comes with a right side of its own.
fn draw_freely(plan: Plan, max_attempts: Size, edit rng: Rng) -> Draft? {
  var attempts = Attempts.new(max_attempts)
  while attempts.next_form(plan, edit rng) is some(form) {
    if scramble(plan, form, edit rng) is some(draft) { attempts.keep(draft, plan) }
  }

  attempts.found()
}

// Steps on rows alone keep a solution as it is, so each form can start with the chosen one.
fn draw_right_side_first(chosen: Vector, plan: Plan, max_attempts: Size, edit rng: Rng) -> Draft? {
  var attempts = Attempts.new(max_attempts)
  while attempts.next_form(plan, edit rng) is some(form) {
    if scramble_for(chosen, plan, form, edit rng) is some(draft) { attempts.keep(draft, plan) }
  }

  attempts.found()
}

// When the right side comes last, one form can cost as much as hundreds of others. So each attempt
// also allows this much effort, and the search ends when either runs out. Effort is counted and not
// timed, so that a seed draws the same on any machine.
const effort_per_attempt = 250_000

// Eigenvalues need steps on columns, which change a solution. So the steps are found for the
// coefficients alone, and then taken again with a right side.
fn draw_right_side_last(chosen: Vector, plan: Plan, max_attempts: Size, edit rng: Rng) -> Draft? {
  var attempts = Attempts.new(max_attempts), effort = 0
  while attempts.next_form(plan, edit rng) is some(form) {
    var trial = Trial.new(form, plan.max_entry, chosen)
    if scramble_toward(edit trial, plan, edit rng)
        and draft_for(chosen, plan, trial.draft.form, trial.draft.steps) is some(draft) {
      attempts.keep(draft, plan)
    }

    effort += trial.effort
    if effort / effort_per_attempt >= max_attempts { break }
  }

  attempts.found()
}
