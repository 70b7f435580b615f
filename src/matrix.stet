// Whole-number matrices, and what a step does to one.
import unicode
import ./step { Operation, Step }

pub type Vector = List<Int>

pub type Matrix { pub readonly rows: List<Vector>, pub readonly width: Size }
  claim every row in @rows { row.size == @width }

pub Matrix is Equal

pub type StepError = invalid_step | overflow

pub StepError is Shown {
  fn text(self) -> Text {
    match self {
      :invalid_step => "the step names a row or column that isn't there, or adds one to itself"
      :overflow => "the step would make an entry too large for 64 bits"
    }
  }
}

// Returns none if there are no rows, or their sizes differ.
pub fn Matrix.of(take rows: List<Vector>) -> Matrix? {
  width = (try rows.first()).size
  if rows.any(row => row.size != width) { return none }
  Matrix { rows, width }
}

// Returns the matrix that one step makes of this one.
pub fn Matrix.after(self, step: Step) -> Matrix fails StepError {
  match step {
    :rows(operation) => {
      if not operation.is_valid(@rows.size) { fail :invalid_step }
      Matrix { rows: rows_after(@rows, operation), width: @width }
    }
    :columns(operation) => {
      if not operation.is_valid(@width) { fail :invalid_step }
      Matrix { rows: @rows.map(row => entries_after(row, operation)), width: @width }
    }
  }
}

// Takes the steps in order.
pub fn Matrix.apply(self, steps: [Step]) -> Matrix fails StepError {
  var matrix = self
  for step in steps { matrix = matrix.after(step) }
  matrix
}

// Takes the inverse of each step, from the last to the first.
pub fn Matrix.undo(self, steps: [Step]) -> Matrix fails StepError {
  var matrix = self
  for step in reverse steps { matrix = matrix.after(step.inverse()) }
  matrix
}

fn rows_after(rows: [Vector], operation: Operation) -> List<Vector> fails StepError {
  var changed = copy rows
  match operation {
    :add(target, source, times) => for column, entry in rows[target] {
      changed[target][column] = narrow(entry + i128(times) * rows[source][column])
    }
    :swap(first, second) => changed.swap(first, second)
    :negate(target) => for column, entry in rows[target] {
      changed[target][column] = narrow(-i128(entry))
    }
  }

  changed
}

fn entries_after(entries: [Int], operation: Operation) -> Vector fails StepError {
  var changed = copy entries
  match operation {
    :add(target, source, times) => {
      changed[target] = narrow(entries[target] + i128(times) * entries[source])
    }
    :swap(first, second) => changed.swap(first, second)
    :negate(target) => changed[target] = narrow(-i128(entries[target]))
  }

  changed
}

fn narrow(entry: i128) -> Int fails StepError { Int.of(entry) else fail :overflow }

// A matrix prints with a line for each row, and its columns lined up.
pub Matrix is Shown {
  fn text(self) -> Text {
    cells = @rows.map(row => row.map(entry => "{entry}"))
    unicode.format_table(cells, List.filled(@width, unicode.Align.right)).trim_end()
  }
}
