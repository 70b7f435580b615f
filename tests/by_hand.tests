// The method for workings, written out from its description with none of the package's helpers.
import big { Integer }
import tidymatrix { Working }
import ../src/oracle { Rows }
import ./helpers { rows_of }

// Each line is a step as it prints, and the rows after it.
pub data Paper { rows: Rows, lines: List<(Text, Rows)> = [], pivots: List<Size> = [] }

// The working starts from these rows, and has just the steps and the matrices that are on the
// paper.
pub fn check_same(working: Working, start: Rows, paper: Paper) {
  expect rows_of(working.start) == start
  expect working.stages.map(stage => ("{stage.step}", rows_of(stage.matrix))) == paper.lines
  expect rows_of(working.end()) == paper.rows
}

pub fn down(start: Rows, columns: Size) -> Paper {
  var paper = Paper { rows: start }
  for column in 0..columns {
    place = paper.pivots.size
    var live = List<Size>()
    for row in place..start.size {
      if not paper.rows[row][column].is_zero() { live.push(row) }
    }

    if live.is_empty() { continue }
    if live.size > 1 {
      for row in live { paper.divide(row, gcf(paper.rows[row])) }
    }

    sizes = paper.rows.map(row => row[column].abs())
    best = live.first_where(row => live.all(other => sizes[row].compare(sizes[other]) <= 0))
      else panic("one is smallest")
    paper.rows.swap(place, best)
    paper.write("R{place + 1} <-> R{best + 1}", is_change: best != place)
    for row in place + 1..start.size { paper.clear(row, place, column) }

    paper.pivots.push(column)
  }

  paper
}

pub fn up(take paper: Paper) -> Paper {
  for place, column in reverse copy paper.pivots {
    factor = gcf(paper.rows[place])
    paper.divide(place, if paper.rows[place][column].negative { factor.neg() } else { factor })
    for row in 0..place { paper.clear(row, place, column) }
  }

  paper
}

fn Paper.write(edit self, step: Str, is_change: Bool) {
  if is_change { @lines.push((step, @rows)) }
}

fn Paper.divide(edit self, row: Size, divisor: Integer) {
  @rows[row] = @rows[row].map(entry => over(entry, divisor))
  name = "R{row + 1}"
  step = if "{divisor}" == "-1" { "{name} -> -{name}" } else { "{name} -> {name} / {divisor}" }
  @write(step, is_change: "{divisor}" != "1")
}

// With the entry over the pivot in lowest terms, a is the denominator and -b the numerator.
fn Paper.clear(edit self, row: Size, pivot_row: Size, column: Size) {
  (entry, pivot) = (@rows[row][column], @rows[pivot_row][column])
  common = gcf([entry, pivot]).mul_int(pivot.sign())
  (a, b) = (over(pivot, common), over(entry, common).neg())
  @rows[row] = List.filled_by(@rows[row].size, at => {
    @rows[row][at].mul(a).add(@rows[pivot_row][at].mul(b))
  })

  sign = if b.negative { "-" } else { "+" }
  step = "R{row + 1} -> {times(a)}R{row + 1} {sign} {times(b.abs())}R{pivot_row + 1}"
  @write(step, is_change: not entry.is_zero())
}

fn times(number: Integer) -> Text {
  if "{number}" == "1" { "" } else { "{number} " }
}

fn over(number: Integer, divisor: Integer) -> Integer {
  division = number.div_rem_floor(divisor) else panic("a divisor isn't 0")
  expect division.remainder.is_zero()
  division.quotient
}

// Euclid's algorithm.
pub fn gcf(numbers: [Integer]) -> Integer {
  var factor = Integer.from_int(0)
  for number in numbers {
    var other = number.abs()
    while factor.div_rem_floor(other) is some(division) {
      factor = replace(edit other, division.remainder)
    }
  }

  factor
}
