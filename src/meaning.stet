// What answers and steps mean, in exact arithmetic. Only claims use these definitions.
import ./answer { Answer }
import ./matrix { Matrix, Vector }
import ./request { Request }
import ./step { Operation, Step }

// No entry is beyond the limit, the matrix sends each null vector to zero, and it stretches each
// eigenvector by its eigenvalue. That they're independent and all there is in promises.stet.
pub spec fn answer_holds(matrix: Matrix, answer: Answer, columns: Int, limit: Int) -> Bool {
  is_matrix_bounded = every row in matrix.rows { is_bounded(row, limit) }
  null_space_holds = every vector in answer.null_space {
    is_bounded_direction(vector, columns, limit)
      and every row in matrix.rows { dot(row, vector) == 0 }
  }

  eigenspaces_hold = every space in answer.eigenspaces {
    every vector in space.vectors {
      is_bounded_direction(vector, columns, limit) and stretches(matrix, vector, space.value)
    }
  }

  is_matrix_bounded and null_space_holds and eigenspaces_hold
}

// The solution is within the limit, and meets every equation.
pub spec fn solves(augmented: Matrix, solution: [Int], limit: Int) -> Bool {
  is_bounded(solution, limit) and every row in augmented.rows {
    row.size == solution.size + 1 and dot(row, solution) == row[solution.size]
  }
}

// Setting every unknown to 0 doesn't solve the system.
pub spec fn has_nonzero_right_side(augmented: Matrix) -> Bool {
  any row in 0..augmented.rows.size { entry_at(augmented, row, augmented.width - 1) != 0 }
}

pub spec fn has_right_side(augmented: Matrix, entries: [Int]) -> Bool {
  entries.size == augmented.rows.size
    and every row, entry in entries { entry_at(augmented, row, augmented.width - 1) == entry }
}

// A solution was chosen, and it sets every unknown to 0.
pub spec fn is_all_zeros(chosen: Vector?) -> Bool {
  chosen is some(numbers) and every number in numbers { number == 0 }
}

pub spec fn stretches(matrix: Matrix, vector: [Int], factor: Int) -> Bool {
  vector.size == matrix.rows.size
    and every at, row in matrix.rows { dot(row, vector) == factor * vector[at] }
}

spec fn is_bounded_direction(vector: [Int], size: Int, limit: Int) -> Bool {
  vector.size == size and is_bounded(vector, limit) and any entry in vector { entry != 0 }
}

spec fn is_bounded(entries: [Int], limit: Int) -> Bool {
  every entry in entries { -limit <= entry <= limit }
}

pub spec fn dot(row: [Int], vector: [Int]) -> Int {
  range_list(0, min(row.size, vector.size)).sum(at => row[at] * vector[at])
}

pub spec fn has_size(matrix: Matrix, height: Int, width: Int) -> Bool {
  matrix.rows.size == height and matrix.width == width
}

// No row is zeros, has a lone entry or is a multiple of another, unless the rank or the shape
// forces that. At rank 1, no row repeats another or its negative if the limit leaves room. A
// system's right side is left out.
pub spec fn has_no_giveaways(rows: [Vector], columns: Int, rank: Int, limit: Int) -> Bool {
  rank == 0 or every at in 0..rows.size { hides_row(rows, at, columns, rank, limit) }
}

pub spec fn hides_row(rows: [Vector], at: Int, columns: Int, rank: Int, limit: Int) -> Bool {
  require 0 <= at < rows.size

  0 <= columns
    and (every row in rows { columns <= row.size })
    and rows[at][..columns].count(entry => entry != 0) >= min(2, columns)
    and every other in 0..rows.size {
      other == at
        or are_unalike(rows[other][..columns], rows[at][..columns], rank, limit >= 2 * rows.size)
    }
}

pub spec fn are_unalike(first: [Int], second: [Int], rank: Int, has_room: Bool) -> Bool {
  opaque
  if rank > 1 {
    return every p: Int, q: Int { p == 0 or q == 0 or differ(p, first, q, second) }
  }

  not has_room or (differ(1, first, 1, second) and differ(1, first, -1, second))
}

// p times the first isn't q times the second.
pub spec fn differ(p: Int, first: [Int], q: Int, second: [Int]) -> Bool {
  any at in 0..min(first.size, second.size) { p * first[at] != q * second[at] }
}

// The form shows its answer, and the steps are of a kind that keeps that answer. A system's right
// side is left out.
pub spec fn is_simple_start(form: Matrix, steps: [Step], wanted: Request, rank: Int) -> Bool {
  Request { rows, columns, .. } = wanted
  form.rows.size == rows and is_triangular(form, columns) and match wanted.eigenvalues {
    some(values) =>
      rows == columns and is_permutation(diagonal(form), values) and are_paired(steps, rows)
    none => (rank == rows == columns or is_reduced_up_to_scale(form, columns, rank))
      and are_on_rows(steps, rows)
  }
}

pub spec fn is_triangular(form: Matrix, columns: Int) -> Bool {
  every row in 0..form.rows.size {
    every column in 0..min(row, columns) { entry_at(form, row, column) == 0 }
  }
}

// Dividing each row by its pivot would leave the form in reduced row echelon form, with its pivots
// in its first `rank` columns.
pub spec fn is_reduced_up_to_scale(form: Matrix, columns: Int, rank: Int) -> Bool {
  0 <= rank <= min(form.rows.size, columns) and every row in 0..form.rows.size {
    every column in 0..columns {
      entry = entry_at(form, row, column)
      if row >= rank { entry == 0 } else { column >= rank or (entry != 0) == (row == column) }
    }
  }
}

// If the form has to be reduced, its pivots are 1.
pub spec fn has_unit_pivots(form: Matrix, wanted: Request, rank: Int) -> Bool {
  wanted.eigenvalues is not none
    or rank == wanted.rows == wanted.columns
    or every at in 0..rank { entry_at(form, at, at) == 1 }
}

pub spec fn diagonal(form: Matrix) -> [Int] {
  range_list(0, form.rows.size).map(at => entry_at(form, at, at))
}

pub spec fn are_on_rows(steps: [Step], height: Int) -> Bool {
  every step in steps { step is :rows(operation) and stays_below(operation, height) }
}

// Each step on rows is followed by its counterpart on columns, and there are no others.
pub spec fn are_paired(steps: [Step], size: Int) -> Bool {
  steps.size % 2 == 0 and every pair in 0..steps.size / 2 {
    steps[2 * pair] is :rows(operation)
      and stays_below(operation, size)
      and steps[2 * pair + 1] == :columns(operation.counterpart())
  }
}

// This is `is_valid`, for a count of any size.
pub spec fn stays_below(operation: Operation, count: Int) -> Bool {
  match operation {
    :add(target, source, _) => target < count and source < count and target != source
    :swap(first, second) => first < count and second < count
    :negate(target) => target < count
  }
}

// Taking the steps in order turns `start` into `end`.
pub spec fn leads_to(start: Matrix, steps: [Step], end: Matrix) -> Bool {
  last = steps.last() else return start == end
  any before: Matrix {
    leads_to(start, steps[..steps.size - 1], before) and is_step(before, last, end)
  }
}

pub spec fn is_step(before: Matrix, step: Step, after: Matrix) -> Bool {
  is_valid = match step {
    :rows(operation) => operation.is_valid(before.rows.size)
    :columns(operation) => operation.is_valid(before.width)
  }

  is_valid
    and after.rows.size == before.rows.size
    and after.width == before.width
    and every row in 0..before.rows.size {
      every column in 0..before.width {
        entry_at(after, row, column) == entry_after(before, step, row, column)
      }
    }
}

spec fn entry_after(matrix: Matrix, step: Step, row: Int, column: Int) -> Int {
  entry = entry_at(matrix, row, column)
  match step {
    :rows(:add(target, source, times)) if row == target =>
      entry + times * entry_at(matrix, source, column)
    :rows(:swap(first, second)) => entry_at(matrix, swapped(row, first, second), column)
    :rows(:negate(target)) if row == target => -entry
    :columns(:add(target, source, times)) if column == target =>
      entry + times * entry_at(matrix, row, source)
    :columns(:swap(first, second)) => entry_at(matrix, row, swapped(column, first, second))
    :columns(:negate(target)) if column == target => -entry
    else => entry
  }
}

pub spec fn swapped(at: Int, first: Int, second: Int) -> Int {
  if at == first { second } else if at == second { first } else { at }
}

pub spec fn entry_at(matrix: Matrix, row: Int, column: Int) -> Int {
  if 0 <= row < matrix.rows.size and 0 <= column < matrix.rows[row].size {
    matrix.rows[row][column]
  } else {
    0
  }
}

pub proof fn inverse_undoes(before: Matrix, step: Step, after: Matrix) {
  about is_step(before, step, after)
  claim if is_step(before, step, after) { is_step(after, step.inverse(), before) }
}

pub proof fn step_has_one_result(before: Matrix, step: Step, first: Matrix, second: Matrix) {
  about is_step(before, step, first), is_step(before, step, second)
  claim if is_step(before, step, first) and is_step(before, step, second) { first == second }
}
