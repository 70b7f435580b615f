// How many solutions a system has, counting fractions too.
import ../matrix { Matrix }
import ../meaning { dot, entry_at, leads_to }
import ../request { Solutions }
import ../step { Step }
import ./dot_products { dot_is_row_times }
import ./steps { all_fit, follows_steps, left_part }
import ./tracing { null_traces_to_null, traced, tracing_keeps_the_rest }
import ./vectors {
  Fractions, Numbers, has_pivot, is_in_span, is_null, is_null_basis, is_zero, item, mix,
  pivot_forces_zero, row_times, row_times_is_linear,
}

// Two different solutions make infinitely many, along the line through them.
pub spec fn has_solutions(augmented: Matrix, count: Solutions) -> Bool {
  opaque
  match count {
    :no_solution => every x: Fractions { not satisfies(augmented, x) }
    :exactly_one => any x: Fractions {
      satisfies(augmented, x)
        and every y: Fractions { not satisfies(augmented, y) or are_same(x, y) }
    }
    :infinitely_many => any x: Fractions, y: Fractions {
      satisfies(augmented, x) and satisfies(augmented, y) and not are_same(x, y)
    }
  }
}

pub spec fn satisfies(augmented: Matrix, x: Fractions) -> Bool {
  unknowns = augmented.width - 1
  x.denominator != 0 and x.numerators.size == unknowns and every row in 0..augmented.rows.size {
    row_times(left_part(augmented, unknowns), row, x.numerators)
      == x.denominator * entry_at(augmented, row, unknowns)
  }
}

spec fn are_same(x: Fractions, y: Fractions) -> Bool {
  every at in 0..x.numerators.size {
    x.numerators[at] * y.denominator == item(y.numerators, at) * x.denominator
  }
}

// A system has no solution if it came from one with an equation such as 0 = 3.
pub proof fn false_equation_leaves_none(form: Matrix, steps: [Step], augmented: Matrix) {
  spec unknowns = augmented.width - 1

  require unknowns >= 0,
    leads_to(form, steps, augmented),
    all_fit(steps, augmented.rows.size, unknowns)
  require has_pivot(left_part(form, augmented.width), unknowns)

  claim has_solutions(augmented, :no_solution)

  start = left_part(form, augmented.width)
  follows_steps(form, steps, augmented, augmented.width)
  prove every x: Fractions { not satisfies(augmented, x) } by {
    extended = x.numerators + [-x.denominator]
    solution_extends_to_null(augmented, x)
    null_traces_to_null(start, steps, extended)
    tracing_keeps_the_rest(extended, steps, augmented.rows.size, unknowns)
    pivot_forces_zero(start, traced(extended, steps), unknowns)
  }
}

pub proof fn solution_extends_to_null(augmented: Matrix, x: Fractions) {
  require x.denominator != 0, x.numerators.size == augmented.width - 1

  spec extended = x.numerators + [-x.denominator]
  claim satisfies(augmented, x) == is_null(left_part(augmented, augmented.width), extended)

  unknowns = augmented.width - 1
  whole = left_part(augmented, augmented.width)
  left = left_part(augmented, unknowns)
  prove every row in 0..whole.height {
    row_times(whole, row, extended)
      == row_times(left, row, x.numerators) - x.denominator * whole.at(row, unknowns)
  } by {
    sum_same(
      range_list(0, unknowns),
      j => whole.at(row, j) * item(extended, j),
      j => left.at(row, j) * item(x.numerators, j),
    )
    unfold row_times(whole, row, extended)
  }
}

// Given one solution, the null space says whether there are more.
pub proof fn null_space_counts_solutions(augmented: Matrix, solution: [Int], basis: [List<Int>]) {
  spec left = left_part(augmented, solution.size)

  require augmented.width == solution.size + 1, is_null_basis(left, basis)
  require every row in augmented.rows { dot(row, solution) == row[solution.size] }
  require every vector in basis { not is_zero(vector) }

  claim has_solutions(augmented, if basis.is_empty() { :exactly_one } else { :infinitely_many })

  x = Fractions { numerators: solution, denominator: 1 }
  prove every row in 0..left.height {
    row_times(left, row, solution) == entry_at(augmented, row, solution.size)
  } by {
    dot_is_row_times(augmented, row, solution)
  }

  prove satisfies(augmented, x)
  unfold is_null_basis(left, basis)
  if basis.is_empty() {
    prove every y: Fractions { not satisfies(augmented, y) or are_same(x, y) } by {
      gap = Numbers { items: mix(y.denominator, solution, -1, y.numerators) }
      row_times_is_linear(left, y.denominator, solution, -1, y.numerators)
      prove is_null(left, gap.items)
      nothing_spans_only_zero(gap.items, basis)
    }

    unfold has_solutions(augmented, :exactly_one)
  } else {
    y = Fractions { numerators: mix(1, solution, 1, basis[0]), denominator: 1 }
    prove is_null(left, basis[0]) and not is_zero(basis[0])
    row_times_is_linear(left, 1, solution, 1, basis[0])
    prove satisfies(augmented, y) and not are_same(x, y)
    unfold has_solutions(augmented, :infinitely_many)
  }
}

proof fn nothing_spans_only_zero(x: [Int], vectors: [List<Int>]) {
  require vectors.is_empty(), is_in_span(x, vectors)
  claim is_zero(x)
}
