// Searches at random for steps that hide a simple form, and stay within the limit.
import random { Rng }
import ./draft { Draft }
import ./giveaway { is_giveaway, is_multiple }
import ./plan { Plan }
import ./simple_form { SimpleForm }
import ./step { Operation }
import ./trial { Trial }

// A row gains these multiples of another. Small ones keep the steps easy to follow by hand.
const multiples = [1, -1, 1, -1, 2, -2, 3, -3]

// These set how much effort goes into one simple form, before a fresh one is the better bet.
const tries_per_row = 8
const repair_rounds = 12
const shrink_rounds = 64
const most_wandering = 3

// Returns none if this form couldn't be hidden within the limit, though another might be.
pub fn scramble(plan: Plan, take form: SimpleForm, edit rng: Rng) -> Draft? {
  opening = form.opening
  var trial = Trial.new(form, plan.max_entry)
  is_hidden = opening.all(move => trial.make_move(move))
    and shrink(edit trial, edit rng)
    and mix(edit trial, plan, edit rng)
    and shuffle(edit trial, plan, edit rng)
  if is_hidden { trial.into_draft() } else { none }
}

// Does the same for coefficients alone, whose trial leaves room for the right side of a chosen
// solution. Shuffling their columns would change that right side, so it comes first.
pub fn scramble_toward(edit trial: Trial, plan: Plan, edit rng: Rng) -> Bool {
  shuffle(edit trial, plan, edit rng)
    and shrink(edit trial, edit rng)
    and mix(edit trial, plan, edit rng)
}

// Brings a form that starts beyond the limit within it. Returns false if it gets stuck.
fn shrink(edit trial: Trial, edit rng: Rng) -> Bool {
  if trial.draft.form.needs_column_steps and not trial.is_within_limit() {
    wander(edit trial, edit rng)
  }

  var rows = List.filled_by(trial.draft.matrix.rows.size, row => row)
  for _ in 0..shrink_rounds {
    steps_before = trial.draft.steps.size
    rng.shuffle(edit rows)
    for target in rows {
      if trial.is_within_limit() { return true }
      for source in rows {
        if source == target { continue }
        if trial.draft.form.needs_column_steps {
          trial.add_toward_limit(target, source)
        } else {
          shorten(edit trial, target, source)
        }
      }
    }

    if trial.draft.steps.size == steps_before { break }
  }

  trial.is_within_limit()
}

// Makes a few additions whatever they do to the entries. The way down to some matrices starts by
// going up, as it does from the eigenvalues 15 and 0 to [[6, 6], [9, 9]].
fn wander(edit trial: Trial, edit rng: Rng) {
  height = trial.draft.matrix.rows.size
  if height == 1 { return }

  for _ in 0..rng.between(0, most_wandering) {
    target = rng.below(height)
    _ = trial.make_move(:add(target, other_row(target, height, edit rng), small_multiple(edit rng)))
  }
}

fn other_row(row: Size, height: Size, edit rng: Rng) -> Size {
  (row + rng.between(1, height - 1)) % height
}

fn small_multiple(edit rng: Rng) -> Int { multiples[rng.below(multiples.size)] }

// Adds the multiple of the source row that leaves the target shortest. Floats only choose the step,
// which is then taken exactly.
fn shorten(edit trial: Trial, target: Size, source: Size) {
  along = trial.draft.matrix.rows[source]
  overlap = rough_dot(trial.draft.matrix.rows[target], along) / rough_dot(along, along)
  if overlap.abs() > 0.5
      and overlap.round().to_int(-Int.max_value(), Int.max_value()) is some(times) {
    _ = trial.make_move(:add(target, source, -times))
  }
}

fn rough_dot(first: [Int], second: [Int]) -> F64 {
  var sum = 0.0
  for at, entry in first { sum += F64(entry) * F64(second[at]) }
  sum
}

// Adds rows to each other until none gives anything away. Returns false if some still do.
fn mix(edit trial: Trial, plan: Plan, edit rng: Rng) -> Bool {
  var rows = List.filled_by(plan.rows, row => row)

  // Each round can double the number of rows that a row is made from.
  for _ in 0..(plan.rows - 1).bit_width() + 1 {
    rng.shuffle(edit rows)
    for row in rows { add_to(edit trial, row, edit rng) }
  }

  for _ in 0..repair_rounds {
    var is_hidden = true
    for row in rows {
      if not is_exposed(trial.draft, row, plan) { continue }
      is_hidden = false
      add_to(edit trial, row, edit rng)
    }

    if is_hidden { return true }
  }

  false
}

fn is_exposed(draft: Draft, row: Int, plan: Plan) -> Bool {
  if is_giveaway(draft.matrix.rows, row, plan) { return true }

  // A row that's left from a reduced form is a line of the answer.
  entries = draft.matrix.rows[row][..plan.columns]
  is_reduced = not plan.is_invertible() and not draft.form.needs_column_steps
  is_reduced
    and plan.rank > 1
    and draft.form.matrix.rows.any(reduced => is_multiple(entries, reduced[..plan.columns]))
}

// Adds a multiple of another row to this one, if it finds one that stays within the limit.
fn add_to(edit trial: Trial, target: Size, edit rng: Rng) {
  height = trial.draft.matrix.rows.size
  if height == 1 { return }

  for _ in 0..tries_per_row {
    source = other_row(target, height, edit rng)
    if is_pointless(trial.draft, target, source) { continue }
    times = small_multiple(edit rng)
    if trial.add_within_limit(target, source, times) { return }
  }
}

// Whether an addition would only pad the steps, by adding zeros or by amending the latest one.
fn is_pointless(draft: Draft, target: Size, source: Size) -> Bool {
  latest = draft.steps.last_where(step => step is :rows(_))
  draft.matrix.rows[source].all(entry => entry == 0)
    or (latest is some(:rows(:add(to, from, _))) and to == target and from == source)
}

// Changes the rows' order and signs, so that their places say nothing about the simple form.
fn shuffle(edit trial: Trial, plan: Plan, edit rng: Rng) -> Bool {
  // On rows alone each move negates the determinant, so the last has to make their number even.
  needs_even_count = plan.is_invertible() and not trial.draft.form.needs_column_steps
  var moves = List<Operation>()
  for row in 0..plan.rows {
    other = rng.between(row, plan.rows - 1)
    if other != row { moves.push(:swap(row, other)) }

    is_forced = needs_even_count and row == plan.rows - 1
    negates = if is_forced { moves.size % 2 == 1 } else { rng.below(2) == 0 }
    if negates { moves.push(:negate(row)) }
  }

  moves.all(move => trial.make_move(move))
}
