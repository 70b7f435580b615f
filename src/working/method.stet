// Chooses the steps of an elimination without fractions, as NOTES.md describes it.
import big { Integer }
import ./numbers { common_factor, exact_quotient, least_scale }
import ./working { Working }

// Makes zeros below each pivot in the first `columns` columns. Returns each pivot's column.
pub fn go_down(edit working: Working, columns: Size) -> List<Size> {
  claim working.start == old working.start

  var pivots = List<Size>()
  height = working.start.rows.size
  for column in 0..columns {
    place = pivots.size
    candidates = nonzero_rows(working, place, height, column)
    if candidates.size >= 2 {
      for row in candidates { divide(edit working, row, factor_of(working, row)) }
    }

    smallest = smallest_of(working, candidates, column) else continue
    if smallest != place { working.take_step(:swap(place, smallest)) }
    for row in nonzero_rows(working, place + 1, height, column) {
      clear(edit working, row, place, column)
    }

    pivots.push(column)
  }

  pivots
}

// Makes each pivot positive and as small as it can be, with zeros above it.
pub fn go_up(edit working: Working, pivots: [Size]) {
  claim working.start == old working.start

  for place, column in reverse pivots {
    sign = working.end().rows[place][column].sign()
    divide(edit working, place, factor_of(working, place).mul_int(sign))
    for row in nonzero_rows(working, 0, place, column) { clear(edit working, row, place, column) }
  }
}

// The rows in `from..to` that aren't 0 in the column.
fn nonzero_rows(working: Working, from: Size, to: Size, column: Size) -> List<Size> {
  List
    .filled_by(to - from, at => Size(from + at))
    .filter(row => not working.end().rows[row][column].is_zero())
}

// The row whose entry is smallest in size, and the first of them on a tie.
fn smallest_of(working: Working, candidates: [Size], column: Size) -> Size? {
  rows = working.end().rows
  var best = try candidates.first()
  for row in candidates {
    if rows[row][column].magnitude.compare(rows[best][column].magnitude) < 0 { best = row }
  }

  best
}

fn factor_of(working: Working, row: Size) -> Integer {
  common_factor(working.end().rows[row].value)
}

fn divide(edit working: Working, row: Size, take divisor: Integer) {
  if divisor.to_int() != 1 { working.take_step(:divide(row, divisor)) }
}

fn clear(edit working: Working, row: Size, pivot_row: Size, column: Size) {
  entry = working.end().rows[row][column]
  pivot = working.end().rows[pivot_row][column]
  scale = least_scale(entry, pivot)
  times = exact_quotient(scale.mul(entry), pivot).neg()
  working.take_step(:combine(row, scale, pivot_row, times))
}
