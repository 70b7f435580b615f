// Why there's no working for what was given.

pub type WorkingError = no_unknowns | not_square | no_eigenvalues | not_as_drawn

pub WorkingError is Shown {
  fn text(self) -> Text {
    match self {
      :no_unknowns => "a system needs a column for at least one unknown, before its right side"
      :not_square => "only a square matrix has a determinant or eigenvectors"
      :no_eigenvalues => "the problem was drawn without eigenvalues"
      :not_as_drawn => "the problem's simple form and steps don't show its matrix's eigenvalues"
    }
  }
}
