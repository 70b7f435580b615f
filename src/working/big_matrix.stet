// A matrix with entries of any size, and what a row step does to one.
import big { Integer }
import unicode
import ../matrix { Matrix }
import ./numbers { BigVector, exact_quotient }
import ./row_step { RowStep }

// A working keeps the matrix after every step, so they share the rows that a step leaves alone.
pub type BigMatrix { pub readonly rows: List<Frozen<BigVector>>, pub readonly width: Size }
  claim every row in @rows { row.size == @width }

pub BigMatrix is Equal

pub fn BigMatrix.of(matrix: Matrix) -> BigMatrix {
  rows = matrix.rows.map(row => Frozen.of(row.map(entry => Integer.from_int(entry))))
  BigMatrix { rows, width: matrix.width }
}

// The matrix less a value on its diagonal, which may not fit in an Int.
internal fn BigMatrix.shifted(matrix: Matrix, value: Int) -> BigMatrix {
  rows = List.filled_by(matrix.rows.size, row => Frozen.of(List.filled_by(matrix.width, column => {
    Integer.from_int(matrix.rows[row][column]).sub_int(if row == column { value } else { 0 })
  })))

  BigMatrix { rows, width: matrix.width }
}

// Panics if the step is a division that leaves a remainder.
internal fn BigMatrix.after(self, step: RowStep) -> BigMatrix {
  require step.is_valid(@rows.size)

  var rows = @rows
  match step {
    :swap(first, second) => rows.swap(first, second)
    :divide(target, divisor) => rows[target] = Frozen.of(divided(@rows[target].value, divisor))
    :combine(target, scale, source, times) =>
      rows[target] = Frozen.of(combined(scale, @rows[target].value, times, @rows[source].value))
  }

  BigMatrix { rows, width: @width }
}

fn divided(row: [Integer], divisor: Integer) -> BigVector {
  row.map(entry => exact_quotient(entry, divisor))
}

fn combined(scale: Integer, target: [Integer], times: Integer, source: [Integer]) -> BigVector {
  require source.size == target.size

  List.filled_by(target.size, at => scale.mul(target[at]).add(times.mul(source[at])))
}

// It prints as a Matrix does.
pub BigMatrix is Shown {
  fn text(self) -> Text {
    cells = @rows.map(row => row.value.map(entry => "{entry}"))
    unicode.format_table(cells, List.filled(@width, unicode.Align.right)).trim_end()
  }
}
