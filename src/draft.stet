// A matrix partway through its scrambling, along with the steps that led to it.
import ./answer { Answer }
import ./matrix { Matrix, Vector, checked_dot }
import ./meaning { leads_to }
import ./simple_form { SimpleForm }
import ./step { Multiple, Operation, Step }

pub type Draft {
  pub readonly form: SimpleForm,
  pub readonly matrix: Matrix,
  pub readonly steps: List<Step>,
  // About how many entries have been measured against the limit, or multiplied out.
  pub readonly effort: Int = 0,
  max_entry: Int,
  // Column steps change the answer's vectors. If there will be any, this has a column for each
  // eigenvector, in the answer's order, and then one for the solution.
  carried: Matrix,
  // A solution whose right side will be added after the last step. The limit covers that already.
  awaited: Vector?,
  // That right side as it would be now, or nothing. It only steers the search, so floats will do.
  awaited_side: List<F64>,
}
  claim leads_to(@form.matrix, @steps, @matrix)

pub fn Draft.new(form: SimpleForm, max_entry: Int, awaited: Vector? = none) -> Draft {
  var vectors = form.answer.eigenspaces.flat_map(space => space.vectors)
  if form.needs_column_steps and form.solution is some(solution) { vectors.push(solution) }
  var carried = Matrix.zeros(form.matrix.rows.size, vectors.size)
  for column, vector in vectors {
    for row, entry in vector { carried.set(row, column, entry) }
  }

  awaited_side = side_for(form.matrix, awaited)
  Draft { form, matrix: form.matrix, steps: [], max_entry, carried, awaited, awaited_side }
}

fn side_for(matrix: Matrix, awaited: Vector?) -> List<F64> {
  solution = awaited else return []
  matrix.rows.map(row => checked_dot(row, solution).map(sum => F64(sum)) else F64.infinity())
}

pub fn Draft.is_within_limit(self) -> Bool {
  @matrix.is_within(@max_entry)
    and @carried.is_within(@max_entry)
    and @awaited_side.all(entry => @rough_excess(entry) == 0.0)
}

// A move is a row step, followed by the column step that restores the eigenvalues if those matter.
// If an entry would overflow, this changes nothing and returns false.
pub fn Draft.make_move(edit self, operation: Operation) -> Bool {
  steps_before = @steps.size
  @take_steps_of(operation) catch error {
    if error is :invalid_step { panic("a move names different rows of the matrix") }
    @rewind_to(steps_before)
    return false
  }

  @awaited_side = side_for(@matrix, @awaited)
  @effort += @awaited_side.size * @matrix.width
  true
}

// Makes an addition if `accepts` likes how far beyond the limit it would leave things. If it turns
// down one excess, it has to turn down any that's larger.
pub fn Draft.try_addition(
  edit self,
  target: Size,
  source: Size,
  times: Multiple,
  accepts: fn(F64) -> Bool,
) -> Bool {
  // An awaited right side is quick to measure, and is usually enough to turn an addition down.
  accepts(@awaited_excess_after(target, source, times))
    and accepts(@excess_after(target, source, times))
    and @make_move(:add(target, source, times))
}

// Returns the answer for the matrix as it is now. Row steps alone leave all of it unchanged.
pub fn Draft.answer(self) -> Answer {
  var answer = @form.answer, column = 0
  for edit space in answer.eigenspaces {
    for edit vector in space.vectors {
      vector = with_positive_lead(@carried.column(column))
      column += 1
    }

    if space.value == 0 { answer.null_space = space.vectors }
  }

  answer
}

pub fn Draft.solution(self) -> Vector? {
  first = try @form.solution
  if @form.needs_column_steps { @carried.column(@carried.width - 1) } else { first }
}

fn with_positive_lead(vector: [Int]) -> Vector {
  lead = vector.first_where(entry => entry != 0) else panic("an eigenvector isn't zero")
  vector.map(entry => entry * lead.sign())
}

fn Draft.take_steps_of(edit self, operation: Operation) {
  @record(:rows(operation))
  if @form.needs_column_steps { @record(:columns(operation.counterpart())) }
  @carried.take_step(:rows(operation))
}

fn Draft.record(edit self, step: Step) {
  @matrix.take_step(step)
  @steps.push(step)
}

fn Draft.rewind_to(edit self, step_count: Size) {
  while @steps.size > step_count and @steps.pop() is some(step) {
    @matrix.take_step(step.inverse()) catch _ { panic("a step that was taken can be undone") }
  }
}

// Measures how far the entries that an addition changes are beyond the limit. It's 0 if none is.
pub fn Draft.excess_around(edit self, target: Size, source: Size) -> F64 {
  @excess_after(target, source, times: 0)
}

// Measures the same as it would be after a small addition. Nearly all are turned down, and this is
// far quicker than making one and taking it back.
fn Draft.excess_after(edit self, target: Size, source: Size, times: Int) -> F64 {
  var sum = @awaited_excess_after(target, source, times)
  @effort += 3 * @matrix.width
  gaining = @matrix.rows[target]
  gained = @matrix.rows[source]
  for at, entry in gaining {
    var after = entry + i128(times) * gained[at]
    if at == source and @form.needs_column_steps {
      after -= times * (gaining[target] + i128(times) * gained[target])
    }

    sum += @excess(after)
  }

  if @form.needs_column_steps {
    for at, entry in @carried.rows[target] {
      sum += @excess(entry + i128(times) * @carried.rows[source][at])
    }

    for at, row in @matrix.rows {
      if at != target { sum += @excess(row[source] - i128(times) * row[target]) }
    }
  }

  sum
}

// The column step changes every entry of the awaited right side, and the row step one of them.
fn Draft.awaited_excess_after(edit self, target: Size, source: Size, times: Int) -> F64 {
  solution = @awaited else return 0.0
  @effort += @awaited_side.size
  shift = F64(times) * F64(solution[source])
  gained = @awaited_side[source] - shift * F64(@matrix.rows[source][target])
  var sum = 0.0
  for at, row in @matrix.rows {
    after = @awaited_side[at] - shift * F64(row[target])
    sum += @rough_excess(if at == target { after + F64(times) * gained } else { after })
  }

  sum
}

fn Draft.excess(self, entry: i128) -> F64 {
  beyond = entry.abs() - @max_entry
  if beyond > 0 { F64(beyond).powi(2) } else { 0.0 }
}

fn Draft.rough_excess(self, entry: F64) -> F64 { max(entry.abs() - F64(@max_entry), 0.0).powi(2) }
