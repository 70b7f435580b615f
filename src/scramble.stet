// Searches at random for steps that hide a simple form, and stay within the limit.
import random { Rng }
import ./answer { Answer }
import ./giveaway { is_giveaway, is_multiple }
import ./matrix { Matrix }
import ./plan { Plan }
import ./simple_form { SimpleForm }
import ./step { Operation, Step }

// A row gains these multiples of another. Small ones keep the steps easy to follow by hand.
const multiples = [1, -1, 1, -1, 2, -2, 3, -3]

// These set how much effort goes into one simple form, before a fresh one is the better bet.
const tries_per_row = 8
const repair_rounds = 12

pub data Scrambled { matrix: Matrix, answer: Answer, steps: List<Step> }

// Returns none if this form couldn't be hidden within the limit, though another might be.
pub fn scramble(plan: Plan, form: SimpleForm, edit rng: Rng) -> Scrambled? {
  var draft = Draft { plan, matrix: form.matrix, steps: [] }
  if not draft.mix(form, edit rng) { return none }
  draft.shuffle(edit rng)
  Scrambled { matrix: draft.matrix, answer: form.answer, steps: draft.steps }
}

type Draft { plan: Plan, matrix: Matrix, steps: List<Step> }

// Adds rows to each other until none gives anything away. Returns false if some still do.
fn Draft.mix(edit self, form: SimpleForm, edit rng: Rng) -> Bool {
  var rows = List.filled_by(@plan.rows, row => row)

  // Each round can double the number of rows that a row is made from.
  for _ in 0..(@plan.rows - 1).bit_width() + 1 {
    rng.shuffle(edit rows)
    for row in rows { @add_to(row, edit rng) }
  }

  for _ in 0..repair_rounds {
    exposed = rows.filter(row => @is_exposed(row, form))
    if exposed.is_empty() { return true }
    for row in exposed { @add_to(row, edit rng) }
  }

  false
}

fn Draft.is_exposed(self, row: Int, form: SimpleForm) -> Bool {
  if is_giveaway(@matrix.rows, row, @plan.columns, @plan.rank) { return true }

  // A row that's left from a reduced form is a line of the answer.
  @plan.rank > 1 and form.matrix.rows.any(reduced => is_multiple(reduced, @matrix.rows[row]))
}

// Adds a multiple of another row to this one, if it finds one that stays within the limit.
fn Draft.add_to(edit self, target: Size, edit rng: Rng) {
  if @plan.rows == 1 { return }

  for _ in 0..tries_per_row {
    source = (target + rng.between(1, @plan.rows - 1)) % @plan.rows
    if @is_pointless(target, source) { continue }
    if @try_move(:add(target, source, multiples[rng.below(multiples.size)])) { return }
  }
}

// Whether an addition would only pad the steps, by adding zeros or by amending the latest one.
fn Draft.is_pointless(self, target: Size, source: Size) -> Bool {
  @matrix.rows[source].all(entry => entry == 0)
    or (@steps.last() is some(:rows(:add(to, from, _))) and to == target and from == source)
}

// Changes the rows' order and signs, so that their places say nothing about the simple form.
fn Draft.shuffle(edit self, edit rng: Rng) {
  for row in 0..@plan.rows {
    other = rng.between(row, @plan.rows - 1)
    if other != row { _ = @try_move(:swap(row, other)) }
    if rng.below(2) == 0 { _ = @try_move(:negate(row)) }
  }
}

// Makes a move and returns true, unless it would break the limit.
fn Draft.try_move(edit self, operation: Operation) -> Bool {
  step = Step.rows(operation)
  @matrix.take_step(step) catch _ { return false }
  if operation is :add(target, _, _)
      and @matrix.rows[target].any(entry => not (-@plan.max_entry <= entry <= @plan.max_entry)) {
    @matrix.take_step(step.inverse()) catch _ { panic("a step that was taken can be undone") }
    return false
  }

  @steps.push(step)
  true
}
