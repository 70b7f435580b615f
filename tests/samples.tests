// Inputs that several tests use.
import tidymatrix { Request, Vector }

pub const two = Request { rows: 2, columns: 2, max_entry: 9 }
pub const three = Request { rows: 3, columns: 3, max_entry: 9 }

pub type Side = Int where 1 <= it <= 5
pub type Small = Int where -3 <= it <= 3

type SampleEntry = Int where -4 <= it <= 4

// Small entries make ties, zeros and common factors, and a few others may be of any size.
pub data Sample {
  height: Side,
  width: Side,
  entries: [[SampleEntry; 5]; 5],
  others: [(Side, Side, Int)?; 3],
}

pub fn Sample.rows(self) -> List<Vector> {
  var rows: List<Vector> = @entries.map(row => row.map(entry => Int(entry)))
  for other in @others {
    if other is some((row, column, entry)) { rows[row - 1][column - 1] = entry }
  }

  rows[..@height].map(row => copy row[..@width])
}

// The matrices of this shape with entries from -2 to 2 are numbered from 0.
pub fn numbered(number: Size, height: Size, width: Size) -> List<Vector> {
  List.filled_by(
    height,
    row => List.filled_by(width, at => number / 5.pow(row * width + at) % 5 - 2),
  )
}
