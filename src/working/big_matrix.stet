// A matrix with entries of any size, and what a row step does to one.
import big { Integer }
import unicode
import ../algebra/grid { Grid }
import ../algebra/row_steps { is_row_step }
import ../algebra/steps { left_part }
import ../matrix { Matrix }
import ./numbers { BigVector, exact_quotient, values_of }
import ./row_step { RowStep }

// A working keeps the matrix after every step, so they share the rows that a step leaves alone.
pub type BigMatrix { pub readonly rows: List<Frozen<BigVector>>, pub readonly width: Size }
  claim every row in @rows { row.size == @width }

pub BigMatrix is Equal

internal spec fn BigMatrix.grid(self) -> Grid {
  opaque

  claim result.height == @rows.size and result.width == @width
  claim every row in 0..@rows.size {
    every column in 0..@width { result.at(row, column) == @rows[row][column].value() }
  }

  Grid { height: @rows.size, width: @width, cells: @rows.map(row => values_of(row.value)) }
}

pub fn BigMatrix.of(matrix: Matrix) -> BigMatrix {
  claim result.grid() == left_part(matrix, matrix.width)

  rows = matrix.rows.map(row => Frozen.of(row.map(entry => Integer.from_int(entry))))
  BigMatrix { rows, width: matrix.width }
}

// The matrix less a value on its diagonal, which may not fit in an Int.
internal fn BigMatrix.shifted(matrix: Matrix, value: Int) -> BigMatrix {
  claim result.grid() == left_part(matrix, matrix.width).shifted(value)

  rows = List.filled_by(matrix.rows.size, row => Frozen.of(List.filled_by(matrix.width, column => {
    Integer.from_int(matrix.rows[row][column]).sub_int(if row == column { value } else { 0 })
  })))

  BigMatrix { rows, width: matrix.width }
}

// Panics if the step is a division that leaves a remainder.
internal fn BigMatrix.after(self, step: RowStep) -> BigMatrix {
  require step.is_valid(@rows.size)
  claim is_row_step(@grid(), step, result.grid())

  var rows = @rows
  match step {
    :swap(first, second) => rows.swap(first, second)
    :divide(target, divisor) => rows[target] = Frozen.of(divided(@rows[target].value, divisor))
    :combine(target, scale, source, times) =>
      rows[target] = Frozen.of(combined(scale, @rows[target].value, times, @rows[source].value))
  }

  BigMatrix { rows, width: @width }
}

fn divided(row: [Integer], divisor: Integer) -> BigVector {
  claim result.size == row.size
  claim every at in 0..row.size { result[at].value() * divisor.value() == row[at].value() }

  row.map(entry => exact_quotient(entry, divisor))
}

fn combined(scale: Integer, target: [Integer], times: Integer, source: [Integer]) -> BigVector {
  require source.size == target.size
  claim result.size == target.size
  claim every at in 0..target.size {
    result[at].value() == scale.value() * target[at].value() + times.value() * source[at].value()
  }

  List.filled_by(target.size, at => scale.mul(target[at]).add(times.mul(source[at])))
}

// It prints as a Matrix does.
pub BigMatrix is Shown {
  fn text(self) -> Text {
    cells = @rows.map(row => row.value.map(entry => "{entry}"))
    unicode.format_table(cells, List.filled(@width, unicode.Align.right)).trim_end()
  }
}
