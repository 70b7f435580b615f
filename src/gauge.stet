// Measures how far a draft's entries are beyond the limit, as a sum of squares that's called their
// excess. That only steers the search, so floats will do.
import ./draft { Draft }
import ./matrix { Matrix, Vector, checked_dot }

pub type Gauge {
  max_entry: Int,
  // A solution whose right side will be added after the last step. The limit covers that already.
  chosen: Vector?,
  // That right side as it would be now. It's empty if there's none to come.
  pub readonly right_side: List<F64> = [],
}

pub fn Gauge.new(matrix: Matrix, max_entry: Int, chosen: Vector?) -> Gauge {
  var gauge = Gauge { max_entry, chosen }
  gauge.follow(matrix)
  gauge
}

// Brings the right side up to date, after a move.
pub fn Gauge.follow(edit self, matrix: Matrix) {
  chosen = @chosen else return
  @right_side =
    matrix.rows.map(row => checked_dot(row, chosen).map(sum => F64(sum)) else F64.infinity())
}

pub fn Gauge.is_within_limit(self, draft: Draft) -> Bool {
  draft.is_within(@max_entry) and @right_side.all(entry => @rough_excess(entry) == 0.0)
}

// Returns the excess of the entries that an addition changes, as they'd be after it. Nearly all
// additions are turned down, and this is far quicker than making one and taking it back.
pub fn Gauge.excess_after(self, draft: Draft, target: Size, source: Size, times: Int) -> F64 {
  var sum = @right_side_excess_after(draft.matrix, target, source, times)
  gaining = draft.matrix.rows[target]
  gained = draft.matrix.rows[source]
  for at, entry in gaining {
    var after = entry + i128(times) * gained[at]

    // A column step then subtracts that multiple of the target column from the source column. So
    // the entry in that column changes twice, the second time by the row's new target entry.
    if at == source and draft.form.needs_column_steps {
      after -= times * (gaining[target] + i128(times) * gained[target])
    }

    sum += @excess(after)
  }

  if draft.form.needs_column_steps {
    for at, entry in draft.carried.rows[target] {
      sum += @excess(entry + i128(times) * draft.carried.rows[source][at])
    }

    for at, row in draft.matrix.rows {
      if at != target { sum += @excess(row[source] - i128(times) * row[target]) }
    }
  }

  sum
}

// Returns the right side's part of that. The column step changes all of its entries, and the row
// step one of them.
pub fn Gauge.right_side_excess_after(
  self,
  matrix: Matrix,
  target: Size,
  source: Size,
  times: Int,
) -> F64 {
  chosen = @chosen else return 0.0
  shift = F64(times) * F64(chosen[source])
  gained = @right_side[source] - shift * F64(matrix.rows[source][target])
  var sum = 0.0
  for at, row in matrix.rows {
    after = @right_side[at] - shift * F64(row[target])
    sum += @rough_excess(if at == target { after + F64(times) * gained } else { after })
  }

  sum
}

fn Gauge.excess(self, entry: i128) -> F64 {
  beyond = entry.abs() - @max_entry
  if beyond > 0 { F64(beyond).powi(2) } else { 0.0 }
}

fn Gauge.rough_excess(self, entry: F64) -> F64 { max(entry.abs() - F64(@max_entry), 0.0).powi(2) }
