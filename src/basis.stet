// Checks that some null vectors are independent and all there, by tracing them back to the form.
import ./algebra/staircase { are_free_columns, owns_column, staircase_is_basis }
import ./algebra/steps { all_fit, left_part }
import ./algebra/tracing { before_step, traced }
import ./algebra/vectors { has_pivot, is_null, is_null_basis, leads_at }
import ./matrix { Matrix, Vector }
import ./step { Operation, Step }

// This is about the form's first columns, with `shift` taken from their diagonal.
pub fn shows_basis(
  form: Matrix,
  steps: [Step],
  columns: Size,
  shift: Int,
  vectors: [Vector],
) -> Bool {
  require columns <= form.width
  spec start = left_part(form, columns).shifted(shift)
  claim if result
      and all_fit(steps, form.rows.size, columns)
      and every vector in vectors { is_null(start.after_all(steps), vector) } {
    is_null_basis(start.after_all(steps), vectors)
  }

  free = free_columns(form, columns, shift)
  if vectors.size != free.size { return false }
  for own, vector in vectors {
    // This is what makes the vectors independent.
    invariant every done in 0..own { owns_column(vectors[done], done, steps, free) }

    if vector.size != columns { return false }
    original = traced_back(vector, steps) else return false
    if not free.size.all_below(at => (original[free[at]] != 0) == (at == own)) { return false }
  }

  proof if all_fit(steps, form.rows.size, columns)
      and every vector in vectors { is_null(start.after_all(steps), vector) } {
    staircase_is_basis(start, steps, vectors, free)
  }

  true
}

// Returns the columns in which no row has its first nonzero entry.
fn free_columns(form: Matrix, columns: Size, shift: Int) -> List<Int> {
  require columns <= form.width
  spec start = left_part(form, columns).shifted(shift)
  claim are_free_columns(start, result)

  var is_pivot = List.filled(columns, false)
  for at, row in form.rows {
    invariant every column in 0..columns { not is_pivot[column] or has_pivot(start, column) }

    lead = first_nonzero(row[..columns], at, shift) else continue
    prove leads_at(start, at, lead)
    is_pivot[lead] = true
  }

  List.filled_by(columns, column => Int(column)).filter(column => not is_pivot[column])
}

fn first_nonzero(row: [Int], diagonal: Int, shift: Int) -> Size? {
  claim if result is some(lead) {
    lead < row.size and every at in 0..=lead {
      (row[at] != if at == diagonal { shift } else { 0 }) == (at == lead)
    }
  }

  for at, entry in row {
    if entry != if at == diagonal { shift } else { 0 } { return at }
  }

  none
}

// Returns none if a step doesn't fit the vector, or an entry overflows. A draft's vectors fit in 64
// bits all the way back, but an answer may have changed the sign of one that held the least Int.
fn traced_back(vector: [Int], steps: [Step]) -> List<i128>? {
  claim if result is some(entries) { entries == traced(vector, steps) }

  var entries = vector.map(entry => i128(entry))
  for at, step in reverse steps {
    invariant traced(entries, steps[..at]) == traced(vector, steps)

    if step is :columns(operation) and not trace_one(edit entries, operation) { return none }
  }

  entries
}

fn trace_one(edit entries: [i128], operation: Operation) -> Bool {
  claim if result { entries == before_step(old entries, :columns(operation)) }

  if not operation.is_valid(entries.size) { return false }
  match operation {
    :add(target, source, times) => {
      part = entries[target].checked_mul(times) else return false
      entries[source] = entries[source].checked_add(part) else return false
    }
    :swap(first, second) => entries.swap(first, second)
    :negate(target) => entries[target] = entries[target].checked_mul(-1) else return false
  }

  true
}
