// Spots the rows, columns and right sides that would let a student skip the work.
import ./matrix { Vector }
import ./meaning { are_unalike, differ, has_no_giveaways, hides_row }
import ./plan { Plan }

pub fn is_free_of_giveaways(rows: [Vector], plan: Plan) -> Bool {
  claim if result {
    has_no_giveaways(rows, plan.columns, plan.rank, plan.max_entry)
  }

  if rows.size != plan.rows or rows.any(row => row.size < plan.columns) { return false }
  for at in 0..rows.size {
    if is_giveaway(rows, at, plan) { return false }
  }

  true
}

// Whether a row gives something away, leaving out a system's right side. What the plan's rank or
// shape forces isn't held against it.
pub fn is_giveaway(rows: [Vector], at: Int, plan: Plan) -> Bool {
  require 0 <= at < rows.size
  claim if not result
      and plan.rank != 0
      and rows.size == plan.rows
      and (every row in rows { row.size >= plan.columns }) {
    hides_row(rows, at, plan.columns, plan.rank, plan.max_entry)
  }

  if plan.rank == 0 { return false }

  row = rows[at][..plan.columns]
  row.count(entry => entry != 0) < min(2, plan.columns)
    or rows.size.any_below(
      other => other != at and is_too_alike(rows[other][..plan.columns], row, plan)
    )
}

fn is_too_alike(first: [Int], second: [Int], plan: Plan) -> Bool {
  claim if not result and first.size == second.size and (any entry in second { entry != 0 }) {
    are_unalike(first, second, plan.rank, plan.max_entry >= 2 * plan.rows)
  }

  if plan.rank > 1 { return is_multiple(first, second) }

  // At rank 1 all the rows are multiples, but they can be different ones if the limit leaves room.
  plan.max_entry / 2 >= plan.rows
    and (first == second or first.size.all_below(at => i128(first[at]) + second[at] == 0))
}

// Whether neither is all zeros, and one is the other times some fraction.
pub fn is_multiple(first: [Int], second: [Int]) -> Bool {
  require first.size == second.size
  claim if not result and (any entry in second { entry != 0 }) {
    every p: Int, q: Int { p == 0 or q == 0 or differ(p, first, q, second) }
  }

  lead = first.find_where(entry => entry != 0) else return false
  second[lead] != 0
    and first.size.all_below(at => i128(first[at]) * second[lead] == i128(second[at]) * first[lead])
}

// A right side of zeros is a giveaway, and only rank 0 or a chosen solution of zeros forces one.
pub fn is_needlessly_zero(right_side: [Int], plan: Plan) -> Bool {
  are_zeros(right_side)
    and plan.rank > 0
    and not (plan.chosen is some(chosen) and are_zeros(chosen))
}

// Whether a student could copy the chosen solution from the right side. Zeros force that, and so
// can a single number.
pub fn prints_solution(right_side: [Int], chosen: [Int]) -> Bool {
  right_side == chosen and chosen.size > 1 and not are_zeros(chosen)
}

fn are_zeros(entries: [Int]) -> Bool { entries.all(entry => entry == 0) }

// Whether a column is blank apart from its diagonal entry, which then has to be an eigenvalue.
pub fn has_bare_column(rows: [Vector]) -> Bool {
  rows.size.any_below(column => rows.size.all_below(row => row == column or rows[row][column] == 0))
}
