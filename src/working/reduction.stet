// Works out a matrix's rank and null space.
import big { Integer }
import ./big_matrix { BigMatrix }
import ./echelon { null_space_carries_back, shows_null_space }
import ./method { go_down, go_up }
import ./numbers { BigVector, exact_quotient, least_scale }
import ./truth { is_true_reduction, vectors_of }
import ./working { Working }

pub data WorkedReduction {
  working: Working,
  rank: Int,
  // These are counted from 0.
  pivot_columns: List<Size>,
  // A basis, with a vector for each of the other columns.
  null_space: List<BigVector>,
}

pub fn worked_reduction(take start: BigMatrix) -> WorkedReduction {
  claim is_true_reduction(result, (old start).grid())

  var working = Working.new(start)
  pivots = go_down(edit working, working.start.width)
  go_up(edit working, pivots)

  end = working.end()
  free = List.filled_by(end.width, column => Int(column)).filter(column => not pivots.has(column))
  null_space = free.map(column => null_vector(end, pivots, column))
  if not shows_null_space(end, pivots, free, null_space) {
    panic("the way down and up leaves a matrix that shows its null space")
  }

  proof null_space_carries_back(working.start.grid(), end.grid(), pivots, vectors_of(null_space))
  WorkedReduction { working, rank: pivots.size, pivot_columns: pivots, null_space }
}

// The smallest whole null vector that's positive in one free column, and 0 in the others.
fn null_vector(reduced: BigMatrix, pivots: [Size], free: Size) -> BigVector {
  var scale = Integer.from_int(1)
  for at, column in pivots {
    row = reduced.rows[at]
    scale = scale.mul(least_scale(scale.mul(row[free]), row[column]))
  }

  var vector = List.filled(reduced.width, Integer.from_int(0))
  for at, column in pivots {
    row = reduced.rows[at]
    vector[column] = exact_quotient(scale.mul(row[free]), row[column]).neg()
  }

  vector[free] = scale
  vector
}

pub WorkedReduction is Shown {
  fn text(self) -> Text {
    columns = @pivot_columns.map(column => "{column + 1}")
    basis = @null_space.map(vector => "{vector}")
    "{@working}\n\nRank: {@rank}\nPivot columns: {listed(columns)}\nNull space basis: {listed(basis)}"
  }
}

fn listed(items: [Text]) -> Text {
  if items.is_empty() { "none" } else { items.join(", ") }
}
