// Prints sums such as "2 x1 - x3", as a textbook has them.
import big { Integer }

// A constant has an empty name.
pub data Term { coefficient: Integer, name: Text = "" }

// Zero terms are left out, and so is a coefficient of 1. With no terms left, the sum is "0".
pub fn sum_of_terms(terms: [Term]) -> Text {
  var text = ""
  for term in terms {
    Term { coefficient, name } = term
    if coefficient.is_zero() { continue }
    if not text.is_empty() {
      text.add(if coefficient.negative { " - " } else { " + " })
    } else if coefficient.negative {
      text.add("-")
    }

    if name.is_empty() {
      text.add("{coefficient.magnitude}")
    } else {
      text.add(
        if coefficient.magnitude.to_u64() == 1 { name } else { "{coefficient.magnitude} {name}" }
      )
    }
  }

  if text.is_empty() { "0" } else { text }
}

// The unknown in a column, which is counted from 0.
pub fn unknown_name(column: Int) -> Text { "x{column + 1}" }
