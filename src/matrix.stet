// Whole-number matrices, and what a step does to one.
import unicode
import ./meaning { is_step, leads_to }
import ./step { Operation, Step }

pub type Vector = List<Int>

pub type Matrix { pub readonly rows: List<Vector>, pub readonly width: Size }
  claim every row in @rows { row.size == @width }

pub Matrix is Equal

pub type StepError = invalid_step | overflow

pub StepError is Shown {
  fn text(self) -> Text {
    match self {
      :invalid_step => "the step names a row or column that isn't there, or adds one to itself"
      :overflow => "the step would make an entry too large for 64 bits"
    }
  }
}

// Returns none if there are no rows, or their sizes differ.
pub fn Matrix.of(take rows: List<Vector>) -> Matrix? {
  width = (try rows.first()).size
  if rows.any(row => row.size != width) { return none }
  Matrix { rows, width }
}

internal fn Matrix.zeros(height: Size, width: Size) -> Matrix {
  Matrix { rows: List.filled(height, List.filled(width, 0)), width }
}

internal fn Matrix.set(edit self, row: Int, column: Int, entry: Int) { @rows[row][column] = entry }

// Returns one column, counting from 0.
pub fn Matrix.column(self, at: Size) -> Vector {
  require at < @width

  column_of(@rows, at)
}

// Whether every entry is from -limit to limit.
pub fn Matrix.is_within(self, limit: Int) -> Bool { @rows.all(row => are_within(row, limit)) }

pub fn are_within(entries: [Int], limit: Int) -> Bool {
  entries.all(entry => i128(entry).abs() <= limit)
}

// Multiplies a vector by the start of a row. Returns none if that overflows.
internal fn checked_dot(row: [Int], vector: [Int]) -> i128? {
  var sum: i128 = 0
  for at, entry in vector { sum = try sum.checked_add(i128(row[at]) * entry) }
  sum
}

// Takes one step in place. If it fails, the matrix is left as it was.
pub fn Matrix.take_step(edit self, step: Step) fails StepError {
  claim if succeeds { is_step(old self, step, self) } else { self == old self }
  claim every next: Matrix {
    if is_step(old self, step, next) { succeeds and self == next }
  }

  match step {
    :rows(operation) if operation.is_valid(@rows.size) => change_rows(edit @rows, operation)
    :columns(operation) if operation.is_valid(@width) => change_columns(edit @rows, operation)
    else => fail :invalid_step
  }
}

// Returns what the steps make of this matrix, when they're taken in order.
pub fn Matrix.apply(self, steps: [Step]) -> Matrix fails StepError {
  claim if succeeds { leads_to(self, steps, result) }

  var matrix = self
  for step in steps { matrix.take_step(step) }

  matrix
}

// Returns what the steps' inverses make of this matrix, from the last to the first.
pub fn Matrix.undo(self, steps: [Step]) -> Matrix fails StepError {
  claim never panics

  // It finds the matrix that the steps started from, and can't overflow on the way.
  claim every start: Matrix {
    if leads_to(start, steps, self) { succeeds and result == start }
  }

  var matrix = self
  for at, step in reverse steps {
    invariant every start: Matrix {
      if leads_to(start, steps, self) { leads_to(start, steps[..at], matrix) }
    }

    matrix.take_step(step.inverse())
  }

  matrix
}

fn change_rows(edit rows: [Vector], operation: Operation) fails StepError {
  match operation {
    :add(target, source, times) => rows[target] = plus_multiple(rows[target], rows[source], times)
    :swap(first, second) => rows.swap(first, second)
    :negate(target) => rows[target] = negated(rows[target])
  }
}

fn change_columns(edit rows: [Vector], operation: Operation) fails StepError {
  match operation {
    :add(target, source, times) => {
      sum = plus_multiple(column_of(rows, target), column_of(rows, source), times)
      set_column(edit rows, target, sum)
    }
    :swap(first, second) => for edit row in rows { row.swap(first, second) }
    :negate(target) => set_column(edit rows, target, negated(column_of(rows, target)))
  }
}

fn column_of(rows: [Vector], column: Size) -> Vector { rows.map(row => row[column]) }

fn set_column(edit rows: [Vector], column: Size, entries: [Int]) {
  for row, entry in entries { rows[row][column] = entry }
}

fn plus_multiple(target: [Int], source: [Int], times: Int) -> Vector fails StepError {
  require source.size == target.size
  claim succeeds == every at in 0..target.size { fits(target[at] + times * source[at]) }
  claim if succeeds {
    result.size == target.size
      and every at, entry in result { entry == target[at] + times * source[at] }
  }

  List.filled_by(target.size, at => narrow(target[at] + i128(times) * source[at]))
}

fn negated(entries: [Int]) -> Vector fails StepError { entries.map(entry => narrow(-i128(entry))) }

spec fn fits(entry: Int) -> Bool { Int.min_value() <= entry <= Int.max_value() }

fn narrow(entry: i128) -> Int fails StepError { Int.of(entry) else fail :overflow }

// A matrix prints with a line for each row, and its columns lined up.
pub Matrix is Shown {
  fn text(self) -> Text {
    cells = @rows.map(row => row.map(entry => "{entry}"))
    unicode.format_table(cells, List.filled(@width, unicode.Align.right)).trim_end()
  }
}
