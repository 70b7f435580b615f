// Works out the eigenvectors of a square matrix for one value.
import ../algebra/steps { left_part }
import ../matrix { Matrix }
import ./big_matrix { BigMatrix }
import ./numbers { BigVector }
import ./reduction { worked_reduction }
import ./truth { are_true_eigenvectors }
import ./working { Working }

pub data WorkedEigenvectors {
  value: Int,
  // This starts from the matrix less the value on its diagonal.
  working: Working,
  // A basis of the eigenspace. It's empty if the value isn't an eigenvalue.
  vectors: List<BigVector>,
}

pub fn worked_eigenvectors(square: Matrix, value: Int) -> WorkedEigenvectors {
  claim are_true_eigenvectors(result, left_part(square, square.width), value)

  reduction = worked_reduction(BigMatrix.shifted(square, value))
  WorkedEigenvectors { value, working: reduction.working, vectors: reduction.null_space }
}

pub WorkedEigenvectors is Shown {
  fn text(self) -> Text {
    conclusion = if @vectors.is_empty() {
      "{@value} isn't an eigenvalue."
    } else {
      "Eigenvectors for {@value}: {@vectors.map(vector => "{vector}").join(", ")}"
    }

    "Subtract {@value} from the diagonal:\n{@working}\n\n{conclusion}"
  }
}
