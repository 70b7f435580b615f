// Spots the rows that would let a student skip the work.
import ./matrix { Vector }

// Whether a row gives something away in its first `columns` entries, which leaves out a system's
// right side. Whatever every matrix of this rank and width has to show isn't held against it.
pub fn is_giveaway(rows: [Vector], at: Int, columns: Int, rank: Int) -> Bool {
  if rank == 0 { return false }

  row = rows[at][..columns]
  if row.count(entry => entry != 0) < min(2, columns) { return true }
  rank > 1
    and rows.size.any_below(other => other != at and is_multiple(rows[other][..columns], row))
}

// Whether neither is all zeros, and one is the other times some fraction.
pub fn is_multiple(first: [Int], second: [Int]) -> Bool {
  require first.size == second.size

  lead = first.find_where(entry => entry != 0) else return false
  second[lead] != 0
    and first.size.all_below(at => i128(first[at]) * second[lead] == i128(second[at]) * first[lead])
}
