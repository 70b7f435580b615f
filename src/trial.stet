// One try at scrambling a form. It makes the additions that its gauge favors, and counts the work.
import ./draft { Draft }
import ./gauge { Gauge }
import ./matrix { Vector }
import ./simple_form { SimpleForm }
import ./step { Multiple, Operation }

pub type Trial {
  pub readonly draft: Draft,
  gauge: Gauge,
  // About how many entries have been measured against the limit, or multiplied out. A search may
  // end by this, so counting differently would change what a saved seed draws.
  pub readonly effort: Int = 0,
}

// With a chosen solution, the form has no right side yet, and the trial leaves room for one.
pub fn Trial.new(take form: SimpleForm, max_entry: Int, chosen: Vector? = none) -> Trial {
  gauge = Gauge.new(form.matrix, max_entry, chosen)
  Trial { draft: Draft.new(form), gauge }
}

pub fn Trial.into_draft(take self) -> Draft { take @draft }

pub fn Trial.is_within_limit(self) -> Bool { @gauge.is_within_limit(@draft) }

// Makes a move whatever the limit. On overflow, it changes nothing and returns false.
pub fn Trial.make_move(edit self, operation: Operation) -> Bool {
  if not @draft.make_move(operation) { return false }

  @gauge.follow(@draft.matrix)
  @effort += @gauge.right_side.size * @draft.matrix.width
  true
}

// Makes an addition if the entries that it changes would be within the limit.
pub fn Trial.add_within_limit(edit self, target: Size, source: Size, times: Multiple) -> Bool {
  @try_addition(target, source, times, after => after == 0.0)
}

// Makes a small addition that brings the entries nearer to the limit, if there is one.
pub fn Trial.add_toward_limit(edit self, target: Size, source: Size) {
  before = @gauge.excess_after(@draft, target, source, times: 0)
  @effort += @effort_to_measure()
  if before == 0.0 { return }

  for times in [1, -1, 2, -2, 3, -3] {
    if @try_addition(target, source, times, after => after < before) { return }
  }
}

// Makes an addition if `accepts` likes the excess that it would leave. If it turns down one excess,
// it has to turn down any that's larger.
fn Trial.try_addition(
  edit self,
  target: Size,
  source: Size,
  times: Multiple,
  accepts: fn(F64) -> Bool,
) -> Bool {
  // The right side is quick to measure, and is usually enough to turn an addition down.
  @effort += @gauge.right_side.size
  if not accepts(@gauge.right_side_excess_after(@draft.matrix, target, source, times)) {
    return false
  }

  @effort += @effort_to_measure()
  accepts(@gauge.excess_after(@draft, target, source, times))
    and @make_move(:add(target, source, times))
}

// With its column step, an addition changes a row, a column and a row of the carried vectors.
const lines_per_addition = 3

fn Trial.effort_to_measure(self) -> Int {
  lines_per_addition * @draft.matrix.width + @gauge.right_side.size
}
