// The steps that a student takes. Unlike those that scramble a matrix, they may scale a row.
import big { Integer }
import ../step { Step }
import ../terms { Term, sum_of_terms }

// Rows are counted from 0.
pub type RowStep =
  | swap(first: Size, second: Size)
  | divide(target: Size, divisor: Integer)
  // The target becomes `scale` times itself, plus `times` times the source.
  | combine(target: Size, scale: Integer, source: Size, times: Integer)

// Whether this changes a matrix of that height in a way that can be undone.
pub fn RowStep.is_valid(self, height: Int) -> Bool {
  match self {
    :swap(first, second) => first < height and second < height and first != second
    :divide(target, divisor) => target < height and not divisor.is_zero()
    :combine(target, scale, source, _) =>
      target < height and source < height and target != source and not scale.is_zero()
  }
}

// It prints as a Step does, and also as "R3 -> 4 R3 + 5 R2" and "R2 -> R2 / -4".
pub RowStep is Shown {
  fn text(self) -> Text {
    match self {
      :swap(first, second) => "{Step.rows(:swap(first, second))}"
      :divide(target, divisor) if divisor.to_int() == -1 => "{Step.rows(:negate(target))}"
      :divide(target, divisor) => "{row_name(target)} -> {row_name(target)} / {divisor}"
      :combine(target, scale, source, times) => {
        kept = Term { coefficient: scale, name: row_name(target) }
        added = Term { coefficient: times, name: row_name(source) }
        "{row_name(target)} -> {sum_of_terms([kept, added])}"
      }
    }
  }
}

fn row_name(row: Size) -> Text { "R{row + 1}" }
