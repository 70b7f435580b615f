// Works out the characteristic polynomial and the eigenvectors of a drawn problem.
import ../algebra/eigenvalues { has_eigenvalues }
import ../algebra/steps { left_part }
import ../answer { Answer }
import ../matrix { Matrix }
import ../origin { eigenvalues_shown }
import ../step { Step }
import ./eigenvectors { WorkedEigenvectors, worked_eigenvectors }
import ./polynomial { Polynomial }
import ./refusal { WorkingError }
import ./truth { are_true_eigenvalues }

pub data WorkedEigenvalues {
  // This is the determinant of t times the identity, less the matrix.
  polynomial: Polynomial,
  // There's one for each different eigenvalue, from the least up.
  eigenspaces: List<WorkedEigenvectors>,
}

// A caller can build or change a problem, so this doesn't take its answer's word for the values.
pub fn drawn_eigenvalues(matrix: Matrix, answer: Answer, form: Matrix, steps: [Step]) -> List<Int>
    fails WorkingError {
  if answer.eigenspaces.is_empty() { fail :no_eigenvalues }
  eigenvalues_shown(form, steps, matrix) else fail :not_as_drawn
}

pub fn worked_eigenvalues(square: Matrix, values: [Int]) -> WorkedEigenvalues {
  spec grid = left_part(square, square.width)
  proved require has_eigenvalues(grid, values.sorted())
  claim are_true_eigenvalues(result, grid)

  polynomial = Polynomial.of(values)
  eigenspaces = polynomial.different_roots().map(value => worked_eigenvectors(square, value))
  WorkedEigenvalues { polynomial, eigenspaces }
}

pub WorkedEigenvalues is Shown {
  fn text(self) -> Text {
    var text = "Characteristic polynomial: {@polynomial}"
    for space in @eigenspaces { text.add("\n\n{space}") }

    text
  }
}
