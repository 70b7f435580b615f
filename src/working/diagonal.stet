// Works out a determinant from the diagonal that the way down leaves.
import big { Integer }
import ../algebra/determinant { determinant }
import ../algebra/eigenvalues { determinant_of_triangle }
import ../algebra/row_steps { determinant_after_row_step }
import ./big_matrix { BigMatrix }
import ./echelon { is_triangle }
import ./method { go_down }
import ./numbers { BigVector, big_product, exact_quotient, product_grows, values_of }
import ./truth { corrects, is_true_determinant }
import ./working { Working, reached }

pub data WorkedDeterminant {
  working: Working,
  // This is the last matrix's.
  diagonal: BigVector,
  product: Integer,
  corrections: Corrections,
  determinant: Integer,
}

// What turns the diagonal's product into the determinant. The lists are in the order of the steps.
pub data Corrections {
  // Multiply by -1 for each of these.
  swaps: Int = 0,
  // Rows were divided by these, so multiply by them.
  divisors: BigVector = [],
  // Rows were multiplied by these, so divide by them.
  scales: BigVector = [],
}

pub fn worked_determinant(take square: BigMatrix) -> WorkedDeterminant {
  require square.rows.size == square.width
  claim is_true_determinant(result, (old square).grid())

  var working = Working.new(square)
  _ = go_down(edit working, working.start.width)

  end = working.end()
  if not is_triangle(end) { panic("the way down leaves zeros below the diagonal") }
  diagonal = List.filled_by(end.width, at => end.rows[at][at])
  proof determinant_of_triangle(end.grid(), values_of(diagonal))
  product = big_product(diagonal)
  corrections = corrections_for(working)
  value = corrected(product, corrections)
  WorkedDeterminant { working, diagonal, product, corrections, determinant: value }
}

fn corrections_for(working: Working) -> Corrections {
  proved require working.start.grid().is_square()
  spec wanted = determinant(working.start.grid())
  claim corrects(result, determinant(working.end().grid()), wanted)

  var corrections = Corrections {}
  for at, stage in working.stages {
    invariant corrects(corrections, determinant(reached(working.start, working.stages, at)), wanted)

    spec before = reached(working.start, working.stages, at)
    proof determinant_after_row_step(before, stage.step, stage.matrix.grid())
    match stage.step {
      :swap(_, _) => corrections.swaps += 1
      :divide(_, divisor) => {
        proof product_grows(corrections.divisors, divisor)
        corrections.divisors.push(divisor)
      }
      :combine(_, scale, _, _) => if scale.to_int() != 1 {
        proof product_grows(corrections.scales, scale)
        corrections.scales.push(scale)
      }
    }
  }

  corrections
}

fn corrected(product: Integer, corrections: Corrections) -> Integer {
  claim corrects(corrections, product.value(), result.value())

  Corrections { swaps, divisors, scales } = corrections
  size = exact_quotient(product.mul(big_product(divisors)), big_product(scales))
  if swaps % 2 == 0 { size } else { size.neg() }
}

// A correction that isn't needed is left out.
pub WorkedDeterminant is Shown {
  fn text(self) -> Text {
    Corrections { swaps, divisors, scales } = @corrections
    var text = "{@working}\n\nProduct of the diagonal: {factors(@diagonal)} = {@product}"
    if swaps > 0 {
      sign = if swaps % 2 == 0 { 1 } else { -1 }
      text.add("\nFor {swaps.with_noun("swap")}, multiply by {sign}")
    }

    if not divisors.is_empty() {
      text.add("\nFor {divisors.size.with_noun("division")}, multiply by {factors(divisors)}")
    }

    if not scales.is_empty() {
      text.add("\nFor {scales.size.with_noun("multiplied row")}, divide by {factors(scales)}")
    }

    text + "\nDeterminant: {@determinant}"
  }
}

fn factors(numbers: [Integer]) -> Text {
  numbers.map(number => if number.negative { "({number})" } else { "{number}" }).join(" * ")
}
