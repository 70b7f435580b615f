// Draws a triangular matrix with chosen eigenvalues on its diagonal, and finds its eigenvectors.
import ./answer { Eigenspace }
import ./dice { Dice }
import ./matrix { Matrix, Vector, checked_dot }
import ./spectrum { Eigenvalue }
import ./step { Multiple }

pub data EigenForm { matrix: Matrix, eigenspaces: List<Eigenspace> }

// Returns none if an eigenvector of the form that it drew is too large for an Int.
pub fn EigenForm.draw(spectrum: [Eigenvalue], edit dice: Dice) -> EigenForm? {
  order = with_zero_last(dice.shuffled(spectrum))
  EigenForm.of(triangle(order, edit dice), order)
}

// Zero goes last on a form's diagonal, so that a singular form ends with a row of zeros.
pub fn with_zero_last(take spectrum: List<Eigenvalue>) -> List<Eigenvalue> {
  spectrum.sort_by(eigenvalue => eigenvalue.value == 0)
  spectrum
}

// Finds the eigenvectors of a triangular matrix that has a block for each eigenvalue, in this
// order. Returns none if one is too large for an Int.
pub fn EigenForm.of(take matrix: Matrix, order: [Eigenvalue]) -> EigenForm? {
  var eigenspaces = List<Eigenspace>(), start = 0
  for eigenvalue in order {
    Eigenvalue { value, multiplicity, vector_count } = eigenvalue
    var vectors = List<Vector>()
    for column in start..start + vector_count {
      vectors.push(try eigenvector(matrix, start, column))
    }

    eigenspaces.push(Eigenspace { value, multiplicity, vectors })
    start += multiplicity
  }

  eigenspaces.sort_by(space => space.value)
  EigenForm { matrix, eigenspaces }
}

// Each eigenvalue gets a block on the diagonal. A block's first columns each have an eigenvector,
// and the rest are chained to the one before, as in a Jordan form.
fn triangle(order: [Eigenvalue], edit dice: Dice) -> Matrix {
  size = order.sum(eigenvalue => eigenvalue.multiplicity)
  var matrix = Matrix.zeros(size, size), start = 0
  for eigenvalue in order {
    for column in start..start + eigenvalue.multiplicity {
      matrix.set(column, column, eigenvalue.value)
      if column >= start + eigenvalue.vector_count {
        matrix.set(column - 1, column, dice.nonzero())
      }

      // Blocks alone aren't enough. Steps from a diagonal of 5 and -5 can only put multiples of 10
      // beside it, and so never reach [[3, 4], [4, -3]].
      for row in 0..start {
        gap = i128(eigenvalue.value) - matrix.rows[row][row]
        matrix.set(row, column, dice.coupling(gap, size))
      }
    }

    start += eigenvalue.multiplicity
  }

  matrix
}

// Solves upward from a column of the block at `start`, and scales up wherever a fraction would
// come.
fn eigenvector(matrix: Matrix, start: Int, column: Int) -> Vector? {
  value = matrix.rows[column][column]
  var vector = List.filled(matrix.width, 0)
  vector[column] = 1
  for row in reverse 0..start {
    numerator = try Multiple.of(try checked_dot(matrix.rows[row], vector))
    if numerator == 0 { continue }

    denominator = i128(value) - matrix.rows[row][row]
    common = numerator.gcd(Int(denominator % numerator))
    scale = try Int.of(denominator / common)
    for edit entry in vector { entry = try entry.checked_mul(scale) }
    vector[row] = numerator / common
  }

  vector
}
