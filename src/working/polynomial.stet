// A characteristic polynomial whose roots are whole numbers.
import big { Integer }
import ../algebra/polynomials { expansion_grows, is_times_factor }
import ../terms { Term, sum_of_terms }
import ./numbers { BigVector, values_of }
import ./truth { is_expansion }

pub data Polynomial {
  // These go from the highest power, which has 1, down to the constant.
  coefficients: BigVector,
  // These go from the least up, with repeats.
  roots: List<Int>,
}

pub fn Polynomial.of(values: [Int]) -> Polynomial {
  claim result.roots == values.sorted()
  claim is_expansion(values_of(result.coefficients), result.roots)

  roots = values.sorted()
  var coefficients: BigVector = [Integer.from_int(1)]
  for at, root in roots {
    invariant is_expansion(values_of(coefficients), roots[..at])

    next = times_factor(coefficients, root)
    proof expansion_grows(values_of(coefficients), roots[..at], root, values_of(next))
    coefficients = next
  }

  Polynomial { coefficients, roots }
}

// Multiplies by t - root.
fn times_factor(coefficients: [Integer], root: Int) -> BigVector {
  claim is_times_factor(values_of(coefficients), root, values_of(result))

  List.filled_by(coefficients.size + 1, at => {
    raised = if at < coefficients.size { coefficients[at] } else { Integer.from_int(0) }
    if at == 0 { raised } else { raised.sub(coefficients[at - 1].mul_int(root)) }
  })
}

// Each root once, from the least up.
pub fn Polynomial.different_roots(self) -> List<Int> {
  claim every root in @roots { result.has(root) }
  claim every root in result { @roots.has(root) }
  claim every at in 1..result.size { result[at - 1] < result[at] }

  var different = @roots.sorted()
  different.dedup()
  different
}

// Such as "t^3 - 9 t^2 + 24 t - 20".
pub fn Polynomial.expanded(self) -> Text {
  degree = @coefficients.size - 1
  sum_of_terms(List.filled_by(degree + 1, at => {
    Term { coefficient: @coefficients[at], name: power("t", degree - at) }
  }))
}

// Such as "(t - 2)^2 (t - 5)".
pub fn Polynomial.factored(self) -> Text {
  @different_roots()
    .map(root => power(factor_for(root), @roots.count(other => other == root)))
    .join(" ")
}

fn factor_for(root: Int) -> Text {
  if root == 0 { "t" } else { "(t {if root < 0 { "+" } else { "-" }} {i128(root).abs()})" }
}

fn power(base: Str, exponent: Int) -> Text {
  match exponent {
    0 => ""
    1 => base
    else => "{base}^{exponent}"
  }
}

pub Polynomial is Shown {
  fn text(self) -> Text { "{@expanded()} = {@factored()}" }
}
