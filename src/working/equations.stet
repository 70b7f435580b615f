// Solves a system of equations.
import big { Integer }
import ../terms { Term, sum_of_terms, unknown_name }
import ./big_matrix { BigMatrix }
import ./method { go_down, go_up }
import ./numbers { BigVector }
import ./working { Working }

pub data WorkedSystem { working: Working, outcome: Outcome }

pub type Outcome =
  // There's an item for each unknown, in order.
  | solved(List<Unknown>)
  // This row of the last matrix, counted from 0, reads 0 = right_side.
  | no_solution(row: Size, right_side: Integer)

pub type Unknown = free | fixed(Formula)

// `scale` times the unknown is `constant`, plus each unknown times its coefficient. The scale is
// positive, and only a free unknown has a coefficient that isn't 0.
pub data Formula { scale: Integer, constant: Integer, coefficients: BigVector }

pub fn worked_system(take augmented: BigMatrix) -> WorkedSystem {
  require augmented.width >= 1

  count = augmented.width - 1
  var working = Working.new(augmented)
  pivots = go_down(edit working, count)
  if false_row(working.end(), count) is some(row) {
    outcome = Outcome.no_solution(row, working.end().rows[row][count])
    return WorkedSystem { working, outcome }
  }

  go_up(edit working, pivots)
  outcome = Outcome.solved(unknowns_of(working.end(), pivots, count))
  WorkedSystem { working, outcome }
}

// The topmost row that reads 0 = c, where c isn't 0.
fn false_row(matrix: BigMatrix, count: Size) -> Size? {
  matrix.rows.find_where(row => row.value.find_where(entry => not entry.is_zero()) == count)
}

fn unknowns_of(reduced: BigMatrix, pivots: [Size], count: Size) -> List<Unknown> {
  List.filled_by(count, column => match pivots.find(column) {
    some(row) => :fixed(solved_for(column, reduced.rows[row].value, count))
    none => :free
  })
}

// Moves an equation's other unknowns to its right side.
fn solved_for(column: Size, equation: [Integer], count: Size) -> Formula {
  coefficients = List.filled_by(count, at => {
    if at == column { Integer.from_int(0) } else { equation[at].neg() }
  })

  Formula { scale: equation[column], constant: equation[count], coefficients }
}

pub WorkedSystem is Shown {
  fn text(self) -> Text { "{@working}\n\n{@outcome}" }
}

pub Outcome is Shown {
  fn text(self) -> Text {
    match self {
      :solved(unknowns) =>
        List.filled_by(unknowns.size, at => line_for(at, unknowns[at])).join("\n")
      :no_solution(row, right_side) =>
        "There's no solution, since row {row + 1} reads 0 = {right_side}."
    }
  }
}

fn line_for(column: Size, unknown: Unknown) -> Text {
  name = unknown_name(column)
  :fixed(formula) = unknown else return "{name} is free"
  var right = List<Term>()
  right.push(Term { coefficient: formula.constant })
  for at, coefficient in formula.coefficients {
    right.push(Term { coefficient, name: unknown_name(at) })
  }

  "{sum_of_terms([Term { coefficient: formula.scale, name }])} = {sum_of_terms(right)}"
}
