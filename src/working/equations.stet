// Solves a system of equations.
import big { Integer }
import ../algebra/formulas {
  false_row_leaves_none, formulas_give_solutions, restate_rows, restates,
}
import ../matrix { Matrix }
import ../terms { Term, sum_of_terms, unknown_name }
import ./big_matrix { BigMatrix }
import ./echelon { is_solved, is_solved_form, lead_of }
import ./method { go_down, go_up }
import ./numbers { BigVector }
import ./truth { are_explicit, is_topmost_false_row, is_true_system }
import ./working { Working }

pub data WorkedSystem { working: Working, outcome: Outcome }

pub type Outcome =
  // There's an item for each unknown, in order.
  | solved(List<Unknown>)
  // This row of the last matrix, counted from 0, reads 0 = right_side.
  | no_solution(row: Size, right_side: Integer)

pub type Unknown = free | fixed(Formula)

// `scale` times the unknown is `constant`, plus each unknown times its coefficient. The scale is
// positive, and only a free unknown has a coefficient that isn't 0.
pub data Formula { scale: Integer, constant: Integer, coefficients: BigVector }

pub fn worked_system(augmented: Matrix) -> WorkedSystem {
  require augmented.width >= 1
  claim is_true_system(result, augmented)

  count = augmented.width - 1
  var working = Working.new(BigMatrix.of(augmented))
  pivots = go_down(edit working, count)
  if false_row(working.end()) is some(row) {
    proof false_row_leaves_none(augmented, working.end().grid())
    outcome = Outcome.no_solution(row, working.end().rows[row][count])
    return WorkedSystem { working, outcome }
  }

  go_up(edit working, pivots)
  if not is_solved(working.end(), pivots) { panic("the way down and up solves a system") }
  unknowns = unknowns_of(working.end(), pivots)
  proof formulas_give_solutions(augmented, working.end().grid(), pivots, unknowns)
  WorkedSystem { working, outcome: :solved(unknowns) }
}

// The topmost row that reads 0 = c, where c isn't 0.
fn false_row(matrix: BigMatrix) -> Size? {
  require matrix.width >= 1
  claim if result is some(row) {
    row < matrix.rows.size
      and is_topmost_false_row(matrix.grid(), row, matrix.rows[row][matrix.width - 1].value())
  }

  for row in 0..matrix.rows.size {
    if lead_of(matrix, row) == matrix.width - 1 { return row }
  }

  none
}

fn unknowns_of(reduced: BigMatrix, pivots: [Size]) -> List<Unknown> {
  proved require is_solved_form(reduced.grid(), pivots)
  claim restate_rows(result, pivots, reduced.grid()) and are_explicit(result)

  List.filled_by(reduced.width - 1, column => match pivots.find(column) {
    some(row) => :fixed(solved_for(column, reduced, row))
    none => :free
  })
}

// Moves a row's other unknowns to its right side.
fn solved_for(column: Size, matrix: BigMatrix, row: Size) -> Formula {
  require column < matrix.width - 1, row < matrix.rows.size
  claim restates(result, column, matrix.grid(), row)

  equation = matrix.rows[row]
  count = matrix.width - 1
  coefficients = List.filled_by(count, at => {
    if at == column { Integer.from_int(0) } else { equation[at].neg() }
  })

  Formula { scale: equation[column], constant: equation[count], coefficients }
}

pub WorkedSystem is Shown {
  fn text(self) -> Text { "{@working}\n\n{@outcome}" }
}

pub Outcome is Shown {
  fn text(self) -> Text {
    match self {
      :solved(unknowns) =>
        List.filled_by(unknowns.size, at => line_for(at, unknowns[at])).join("\n")
      :no_solution(row, right_side) =>
        "There's no solution, since row {row + 1} reads 0 = {right_side}."
    }
  }
}

fn line_for(column: Size, unknown: Unknown) -> Text {
  name = unknown_name(column)
  :fixed(formula) = unknown else return "{name} is free"
  var right = List<Term>()
  right.push(Term { coefficient: formula.constant })
  for at, coefficient in formula.coefficients {
    right.push(Term { coefficient, name: unknown_name(at) })
  }

  "{sum_of_terms([Term { coefficient: formula.scale, name }])} = {sum_of_terms(right)}"
}
