// Null vectors are a basis if, in the simple form, each has a free column to itself.
import ../step { Step }
import ./grid { Grid }
import ./steps { all_fit }
import ./tracing { null_traces_to_null, only_zero_traces_to_zero, traced, tracing_is_linear }
import ./vectors {
  Fractions, Numbers, add_up_to, combination, has_pivot, is_in_span, is_null, is_null_basis,
  is_zero, item, mix, row_times_is_linear, pivots_force_zeros,
}

// Every column of the form is one of these, or has a pivot.
pub spec fn are_free_columns(form: Grid, free: [Int]) -> Bool {
  (every column in free { 0 <= column < form.width })
    and every column in 0..form.width { free.has(column) or has_pivot(form, column) }
}

// Traced back through the steps, the vector is nonzero in its own free column and in no other.
pub spec fn owns_column(vector: [Int], own: Int, steps: [Step], free: [Int]) -> Bool {
  every at in 0..free.size { (item(traced(vector, steps), free[at]) != 0) == (at == own) }
}

spec fn is_staircase(form: Grid, steps: [Step], vectors: [List<Int>], free: [Int]) -> Bool {
  all_fit(steps, form.height, form.width)
    and are_free_columns(form, free)
    and vectors.size == free.size
    and every at in 0..vectors.size {
      is_null(form.after_all(steps), vectors[at]) and owns_column(vectors[at], at, steps, free)
    }
}

pub proof fn staircase_is_basis(form: Grid, steps: [Step], vectors: [List<Int>], free: [Int]) {
  require is_staircase(form, steps, vectors, free)
  claim is_null_basis(form.after_all(steps), vectors)

  prove every x: Numbers {
    not is_null(form.after_all(steps), x.items) or is_in_span(x.items, vectors)
  } by {
    first_vectors_span(form, steps, vectors, free, x.items, vectors.size)
  }

  prove every weights: Numbers {
    if weights.items.size == vectors.size
        and is_zero(combination(weights.items, vectors, form.width)) {
      is_zero(weights.items)
    }
  } by {
    total = combination(weights.items, vectors, form.width)
    only_zero_traces_to_zero(total, steps, form.height)
    prove every own in 0..vectors.size { weights.items[own] == 0 } by {
      free_column_shows_weight(form, steps, vectors, free, weights.items, own)
      prove item(traced(total, steps), free[own]) == 0
      prove item(traced(vectors[own], steps), free[own]) != 0
    }
  }
}

// In a mix of the first vectors, only one of them reaches each free column.
proof fn free_column_shows_weight(
  form: Grid,
  steps: [Step],
  vectors: [List<Int>],
  free: [Int],
  weights: [Int],
  own: Int,
) {
  require is_staircase(form, steps, vectors, free),
    weights.size <= vectors.size,
    0 <= own < vectors.size
  decreases weights.size

  spec total = combination(weights, vectors[..weights.size], form.width)
  claim item(traced(total, steps), free[own])
    == item(weights, own) * item(traced(vectors[own], steps), free[own])

  if weights.is_empty() {
    only_zero_traces_to_zero(total, steps, form.height)
  } else {
    last = weights.size - 1
    earlier = combination(weights[..last], vectors[..last], form.width)
    free_column_shows_weight(form, steps, vectors, free, weights[..last], own)
    prove total == mix(1, earlier, weights[last], vectors[last])
    tracing_is_linear(1, earlier, weights[last], vectors[last], steps)
  }
}

// A null vector that's zero in the later free columns is a mix of the first `count` vectors.
proof fn first_vectors_span(
  form: Grid,
  steps: [Step],
  vectors: [List<Int>],
  free: [Int],
  x: [Int],
  count: Int,
) {
  require is_staircase(form, steps, vectors, free),
    is_null(form.after_all(steps), x),
    0 <= count <= vectors.size
  require every at in count..free.size { item(traced(x, steps), free[at]) == 0 }
  decreases count
  claim is_in_span(x, vectors[..count])

  if count == 0 {
    null_traces_to_null(form, steps, x)
    pivots_force_zeros(form, traced(x, steps), 0)
    only_zero_traces_to_zero(x, steps, form.height)
    shows_span(Fractions { numerators: [], denominator: 1 }, vectors[..count], x)
  } else {
    // Take away enough of the last vector to clear its column.
    last = count - 1
    scale = item(traced(vectors[last], steps), free[last])
    share = item(traced(x, steps), free[last])
    rest = mix(scale, x, -share, vectors[last])
    prove owns_column(vectors[last], last, steps, free)
    row_times_is_linear(form.after_all(steps), scale, x, -share, vectors[last])
    tracing_is_linear(scale, x, -share, vectors[last], steps)
    first_vectors_span(form, steps, vectors, free, rest, last)
    prove vectors[..count][..last] == vectors[..last]
    span_grows(vectors[..count], scale, x, share)
  }
}

proof fn span_grows(vectors: [List<Int>], scale: Int, x: [Int], share: Int) {
  require vectors.size > 0, scale != 0

  spec last = vectors.size - 1
  spec rest = mix(scale, x, -share, vectors[last])

  require is_in_span(rest, vectors[..last])

  claim is_in_span(x, vectors)

  unfold is_in_span(rest, vectors[..last])
  prove every weights: Fractions {
    not add_up_to(weights, vectors[..last], rest) or is_in_span(x, vectors)
  } by {
    numerators = weights.numerators + [weights.denominator * share]
    earlier = combination(weights.numerators, vectors[..last], x.size)
    prove numerators[..last] == weights.numerators
    prove combination(numerators, vectors, x.size)
      == mix(1, earlier, weights.denominator * share, vectors[last])
    prove every at in 0..x.size {
      combination(numerators, vectors, x.size)[at] == weights.denominator * scale * x[at]
    } by {
      prove earlier[at] == weights.denominator * rest[at]
      prove rest[at] == scale * x[at] - share * item(vectors[last], at)
    }

    shows_span(Fractions { numerators, denominator: weights.denominator * scale }, vectors, x)
  }
}

proof fn shows_span(weights: Fractions, vectors: [List<Int>], x: [Int]) {
  require add_up_to(weights, vectors, x)
  claim is_in_span(x, vectors)
}
