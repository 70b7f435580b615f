// Follows a vector back through the steps, to what it was in the simple form.
import ../meaning { stays_below, swapped }
import ../step { Operation, Step }
import ./grid { Grid }
import ./steps { all_fit }
import ./sums { sum_differs_at_two }
import ./vectors { is_null, is_zero, item, mix, product_of_mixed_row, row_times }

pub spec fn traced(x: [Int], steps: [Step]) -> [Int] {
  decreases steps.size
  claim result.size == x.size

  last = steps.last() else return x
  traced(before_step(x, last), steps[..steps.size - 1])
}

// Only a step on columns changes the unknowns.
pub spec fn before_step(x: [Int], step: Step) -> [Int] {
  opaque

  claim result.size == x.size
  claim every at in 0..x.size { result[at] == item_before(x, step, at) }

  range_list(0, x.size).map(at => item_before(x, step, at))
}

pub spec fn item_before(x: [Int], step: Step, at: Int) -> Int {
  match step {
    :columns(:add(target, source, times)) if at == source => item(x, at) + times * item(x, target)
    :columns(:swap(first, second)) => item(x, swapped(at, first, second))
    :columns(:negate(target)) if at == target => -item(x, at)
    else => item(x, at)
  }
}

pub proof fn tracing_is_linear(a: Int, x: [Int], b: Int, y: [Int], steps: [Step]) {
  require x.size == y.size
  decreases steps.size
  claim traced(mix(a, x, b, y), steps) == mix(a, traced(x, steps), b, traced(y, steps))

  if steps.last() is some(last) {
    mixed_first = before_step(mix(a, x, b, y), last)
    mixed_last = mix(a, before_step(x, last), b, before_step(y, last))
    prove every at in 0..x.size { mixed_first[at] == mixed_last[at] }
    tracing_is_linear(a, before_step(x, last), b, before_step(y, last), steps[..steps.size - 1])
  }
}

pub proof fn only_zero_traces_to_zero(x: [Int], steps: [Step], height: Int) {
  require all_fit(steps, height, x.size)
  decreases steps.size
  claim is_zero(traced(x, steps)) == is_zero(x)

  if steps.last() is some(last) {
    earlier = before_step(x, last)
    only_zero_traces_to_zero(earlier, steps[..steps.size - 1], height)
  }
}

// An entry that the steps don't reach is left alone.
pub proof fn tracing_keeps_the_rest(x: [Int], steps: [Step], height: Int, at: Int) {
  require all_fit(steps, height, at), 0 <= at < x.size
  decreases steps.size
  claim traced(x, steps)[at] == x[at]

  if steps.last() is some(last) {
    tracing_keeps_the_rest(before_step(x, last), steps[..steps.size - 1], height, at)
  }
}

pub proof fn null_traces_to_null(form: Grid, steps: [Step], x: [Int]) {
  require all_fit(steps, form.height, form.width), is_null(form.after_all(steps), x)
  decreases steps.size
  claim is_null(form, traced(x, steps))

  if steps.last() is some(last) {
    earlier = steps[..steps.size - 1]
    if last is :rows(operation) { null_before_rows(form.after_all(earlier), operation, x) }

    if last is :columns(operation) { null_before_columns(form.after_all(earlier), operation, x) }
    null_traces_to_null(form, earlier, before_step(x, last))
  }
}

proof fn null_before_rows(grid: Grid, operation: Operation, x: [Int]) {
  require stays_below(operation, grid.height), is_null(grid.after_rows(operation), x)
  claim is_null(grid, x)

  // Each old row is a mix of at most two new ones.
  changed = grid.after_rows(operation)
  prove every row in 0..grid.height { row_times(grid, row, x) == 0 } by {
    if operation is :add(target, source, times) and row == target {
      product_of_mixed_row(grid, row, changed, 1, target, -times, source, x)
    } else if operation is :negate(target) and row == target {
      product_of_mixed_row(grid, row, changed, -1, row, 0, row, x)
    } else if operation is :swap(first, second) {
      product_of_mixed_row(grid, row, changed, 1, swapped(row, first, second), 0, row, x)
    } else {
      product_of_mixed_row(grid, row, changed, 1, row, 0, row, x)
    }
  }
}

proof fn null_before_columns(grid: Grid, operation: Operation, x: [Int]) {
  require stays_below(operation, grid.width), is_null(grid.after_columns(operation), x)
  claim is_null(grid, before_step(x, :columns(operation)))

  changed = grid.after_columns(operation)
  y = before_step(x, :columns(operation))
  prove every row in 0..grid.height { row_times(grid, row, y) == row_times(changed, row, x) } by {
    if operation is :add(target, source, _) {
      sum_differs_at_two(
        grid.width,
        target,
        source,
        j => grid.at(row, j) * item(y, j),
        j => changed.at(row, j) * item(x, j),
      )
    } else if operation is :swap(first, second) and first != second {
      sum_differs_at_two(
        grid.width,
        first,
        second,
        j => grid.at(row, j) * item(y, j),
        j => changed.at(row, j) * item(x, j),
      )
    } else {
      sum_same(
        range_list(0, grid.width),
        j => grid.at(row, j) * item(y, j),
        j => changed.at(row, j) * item(x, j),
      )
    }
  }
}
