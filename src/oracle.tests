// Exact linear algebra for the tests. It shares no code with the package, and eliminates by another
// method than the workings do.
import big { Integer }

pub type Rows = List<List<Integer>>

pub fn rank_of(rows: [List<Int>]) -> Int { eliminate(widened(rows)).rank }

pub fn determinant_of(rows: [List<Int>]) -> Integer { eliminate(widened(rows)).determinant }

// Eliminates on the matrix minus `shift` times the identity.
pub fn shifted(rows: [List<Int>], shift: Int) -> Elimination {
  var entries = widened(rows)
  for at in 0..rows.size { entries[at][at] = entries[at][at].sub_int(shift) }
  eliminate(entries)
}

// Multiplies a vector by the matrix's first columns, as many as the vector has entries.
pub fn product(rows: [List<Int>], vector: [Int]) -> List<Integer> {
  widened(rows).map(row => {
    var sum = Integer.from_int(0)
    for at, entry in vector { sum = sum.add(row[at].mul_int(entry)) }
    sum
  })
}

pub fn widened(rows: [List<Int>]) -> Rows {
  rows.map(row => row.map(entry => Integer.from_int(entry)))
}

// The determinant only means something for a square matrix.
pub data Elimination { rank: Int, determinant: Integer }

// Bareiss's method, in which every division is exact.
fn eliminate(take rows: Rows) -> Elimination {
  var rank = 0, sign = 1, pivot = Integer.from_int(1)
  width = rows.first()?.size else 0
  for column in 0..width {
    offset = rows[rank..].find_where(row => not row[column].is_zero()) else continue
    rows.swap(rank, rank + offset)
    if offset > 0 { sign = -sign }
    for row in rank + 1..rows.size {
      rows[row] = List.filled_by(width, at => {
        minor = rows[row][at].mul(rows[rank][column]).sub(rows[row][column].mul(rows[rank][at]))
        (minor.div_rem_truncated(pivot) else panic("a pivot isn't zero")).quotient
      })
    }

    pivot = rows[rank][column]
    rank += 1
  }

  Elimination { rank, determinant: pivot.mul_int(if rank == rows.size { sign } else { 0 }) }
}

test "the oracle agrees with work done by hand" {
  expect rank_of([[1, 2, 3], [4, 5, 6], [7, 8, 9]]) == 2
  expect rank_of([[0, 2, 4], [0, 1, 2]]) == 1
  expect rank_of([]) == 0
  expect determinant_of([[0, 1], [1, 0]]).to_int() == -1
  expect determinant_of([[6, 1, 1], [4, -2, 5], [2, 8, 7]]).to_int() == -306
  expect product([[1, 2], [3, 4]], [1, -2]).map(entry => "{entry}") == ["-3", "-5"]
}
