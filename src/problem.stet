// What a caller gets back.
import big { Integer }
import ./answer { Answer }
import ./matrix { Matrix, Vector }
import ./step { Step }
import ./terms { Term, sum_of_terms, unknown_name }

pub data Problem {
  matrix: Matrix,
  answer: Answer,
  simple_form: Matrix,
  // These lead from the simple form to the matrix.
  steps: List<Step>,
}

pub data System {
  // The coefficients, with the right side as one more column.
  augmented: Matrix,
  // This is none if there's no solution. Any others differ from it by a vector of the null space.
  solution: Vector?,
  // This is about the coefficients alone.
  answer: Answer,
  simple_form: Matrix,
  // These lead from the simple form to the augmented matrix.
  steps: List<Step>,
}

pub fn System.coefficients(self) -> Matrix {
  claim result.rows == @augmented.rows.map(row => row[..row.size - 1])

  unknowns = @augmented.width - 1
  Matrix.of(@augmented.rows.map(row => copy row[..unknowns])) else panic("a system has equations")
}

pub fn System.right_side(self) -> Vector {
  claim result == @augmented.rows.map(row => row[row.size - 1])

  @augmented.column(@augmented.width - 1)
}

// A system prints with a line for each equation, such as "2 x1 - x3 = 7".
pub System is Shown {
  fn text(self) -> Text {
    unknowns = @augmented.width - 1
    @augmented.rows.map(row => "{left_side(row[..unknowns])} = {row[unknowns]}").join("\n")
  }
}

fn left_side(coefficients: [Int]) -> Text {
  sum_of_terms(List.filled_by(coefficients.size, at => {
    Term { coefficient: Integer.from_int(coefficients[at]), name: unknown_name(at) }
  }))
}
