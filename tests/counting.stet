// A request that makes for a long search. It isn't in a .tests file, since a script uses it too.
import tidymatrix { Request, Vector }

// The eigenvalues count up from 1.
pub fn counting_request(rows: Size, max_entry: Int) -> Request {
  Request { rows, columns: rows, max_entry, eigenvalues: List.filled_by(rows, at => at + 1) }
}

// A solution to choose for it, of up to 40 numbers. Pi's zeros are left out.
pub fn digits_of_pi(count: Size) -> Vector {
  "3141592653589793238462643383279528841971".bytes[..count].map(digit => Int(digit - '0'))
}
