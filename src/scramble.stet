// Searches at random for steps that hide a simple form, and stay within the limit.
import random { Rng }
import ./answer { Answer }
import ./giveaway { is_giveaway, is_multiple }
import ./matrix { Matrix, is_within }
import ./plan { Plan }
import ./simple_form { SimpleForm }
import ./step { Operation, Step }

// A row gains these multiples of another. Small ones keep the steps easy to follow by hand.
const multiples = [1, -1, 1, -1, 2, -2, 3, -3]

// These set how much effort goes into one simple form, before a fresh one is the better bet.
const tries_per_row = 8
const repair_rounds = 12
const shrink_rounds = 64

pub data Scrambled { matrix: Matrix, answer: Answer, steps: List<Step> }

// Returns none if this form couldn't be hidden within the limit, though another might be.
pub fn scramble(plan: Plan, form: SimpleForm, edit rng: Rng) -> Scrambled? {
  var draft = Draft { plan, matrix: form.matrix, steps: [] }
  is_hidden = draft.shrink(edit rng) and draft.mix(form, edit rng) and draft.shuffle(edit rng)
  if not is_hidden { return none }
  Scrambled { matrix: draft.matrix, answer: form.answer, steps: draft.steps }
}

type Draft { plan: Plan, matrix: Matrix, steps: List<Step> }

// Brings a form that starts beyond the limit within it. Returns false if it gets stuck.
fn Draft.shrink(edit self, edit rng: Rng) -> Bool {
  var rows = List.filled_by(@plan.rows, row => row)
  for _ in 0..shrink_rounds {
    steps_before = @steps.size
    rng.shuffle(edit rows)
    for target in rows {
      if @matrix.is_within(@plan.max_entry) { return true }
      for source in rows {
        if source != target { @shorten(target, source) }
      }
    }

    if @steps.size == steps_before { break }
  }

  false
}

// Adds the multiple of the source row that leaves the target shortest. Floats only choose the step,
// which is then taken exactly.
fn Draft.shorten(edit self, target: Size, source: Size) {
  along = @matrix.rows[source]
  overlap = rough_dot(@matrix.rows[target], along) / rough_dot(along, along)
  if overlap.abs() > 0.5
      and overlap.round().to_int(-Int.max_value(), Int.max_value()) is some(times) {
    _ = @make_move(:add(target, source, -times))
  }
}

fn rough_dot(first: [Int], second: [Int]) -> F64 {
  var sum = 0.0
  for at, entry in first { sum += F64(entry) * F64(second[at]) }
  sum
}

// Adds rows to each other until none gives anything away. Returns false if some still do.
fn Draft.mix(edit self, form: SimpleForm, edit rng: Rng) -> Bool {
  var rows = List.filled_by(@plan.rows, row => row)

  // Each round can double the number of rows that a row is made from.
  for _ in 0..(@plan.rows - 1).bit_width() + 1 {
    rng.shuffle(edit rows)
    for row in rows { @add_to(row, edit rng) }
  }

  for _ in 0..repair_rounds {
    exposed = rows.filter(row => @is_exposed(row, form))
    if exposed.is_empty() { return true }
    for row in exposed { @add_to(row, edit rng) }
  }

  false
}

fn Draft.is_exposed(self, row: Int, form: SimpleForm) -> Bool {
  if is_giveaway(@matrix.rows, row, @plan.columns, @plan.rank) { return true }

  // A row that's left from a reduced form is a line of the answer.
  @plan.rank > 1
    and not @plan.is_invertible()
    and form.matrix.rows.any(reduced => is_multiple(reduced, @matrix.rows[row]))
}

// Adds a multiple of another row to this one, if it finds one that stays within the limit.
fn Draft.add_to(edit self, target: Size, edit rng: Rng) {
  if @plan.rows == 1 { return }

  for _ in 0..tries_per_row {
    source = (target + rng.between(1, @plan.rows - 1)) % @plan.rows
    if @is_pointless(target, source) { continue }
    if not @make_move(:add(target, source, multiples[rng.below(multiples.size)])) { continue }
    if is_within(@matrix.rows[target], @plan.max_entry) { return }
    @take_back()
  }
}

// Whether an addition would only pad the steps, by adding zeros or by amending the latest one.
fn Draft.is_pointless(self, target: Size, source: Size) -> Bool {
  @matrix.rows[source].all(entry => entry == 0)
    or (@steps.last() is some(:rows(:add(to, from, _))) and to == target and from == source)
}

// Changes the rows' order and signs, so that their places say nothing about the simple form.
fn Draft.shuffle(edit self, edit rng: Rng) -> Bool {
  var moves = List<Operation>()
  for row in 0..@plan.rows {
    other = rng.between(row, @plan.rows - 1)
    if other != row { moves.push(:swap(row, other)) }

    // Each of these moves negates the determinant, so the last may have to make their number even.
    restores_sign = @plan.is_invertible() and row == @plan.rows - 1
    negates = if restores_sign { moves.size % 2 == 1 } else { rng.below(2) == 0 }
    if negates { moves.push(:negate(row)) }
  }

  moves.all(move => @make_move(move))
}

// Makes a move and records it. If an entry would overflow, it changes nothing and returns false.
fn Draft.make_move(edit self, operation: Operation) -> Bool {
  step = Step.rows(operation)
  @matrix.take_step(step) catch error {
    if error is :invalid_step { panic("a move names different rows of the matrix") }
    return false
  }

  @steps.push(step)
  true
}

// Undoes the latest move, and forgets it.
fn Draft.take_back(edit self) {
  step = @steps.pop() else panic("a move was just made")
  @matrix.take_step(step.inverse()) catch _ { panic("a step that was taken can be undone") }
}
