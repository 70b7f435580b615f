// Deals out a simple form for each attempt, until a draft is good enough or the attempts run out.
import random { Rng }
import ./dice { Dice }
import ./draft { Draft }
import ./giveaway { has_bare_column }
import ./plan { Plan }
import ./simple_form { SimpleForm }

// A column can show an eigenvalue too. A tight limit may leave no way around that, so the search
// settles for such a matrix if this many more attempts find no better.
const extra_attempts = 20

pub type Attempts { made: Size = 0, left: Size, latest: Draft? = none }

pub fn Attempts.new(max_attempts: Size) -> Attempts { Attempts { left: max_attempts } }

// Returns none when the search is over. A form that can't be drawn uses up an attempt too.
pub fn Attempts.next_form(edit self, plan: Plan, edit rng: Rng) -> SimpleForm? {
  while @left > 0 {
    var dice = Dice.new(random.new(rng.next()), plan.max_entry, attempt: @made)
    @made += 1
    @left -= 1
    if SimpleForm.draw(plan, edit dice) is some(form) { return form }
  }

  none
}

// Takes a draft that meets every rule. That ends the search, unless it shows an eigenvalue.
pub fn Attempts.keep(edit self, take draft: Draft, plan: Plan) {
  shows_eigenvalue = plan.eigenvalues is not none and has_bare_column(draft.matrix.rows)
  @left = if shows_eigenvalue { min(@left, extra_attempts) } else { 0 }
  @latest = draft
}

// Returns the last draft that was kept.
pub fn Attempts.found(take self) -> Draft? { take @latest }
