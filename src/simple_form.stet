// Draws a matrix that's so simple that its answer can be read off.
import ./answer { Answer }
import ./dice { Dice }
import ./matrix { Matrix, Vector }
import ./plan { Plan }

pub data SimpleForm { matrix: Matrix, answer: Answer }

// Draws a reduced row echelon form, whose pivots are in its first columns.
pub fn reduced_form(plan: Plan, edit dice: Dice) -> SimpleForm {
  var matrix = Matrix.zeros(plan.rows, plan.columns), null_space = List<Vector>()
  for pivot in 0..plan.rank { matrix.set(pivot, pivot, 1) }

  for free in plan.rank..plan.columns {
    var vector = List.filled(plan.columns, 0)
    vector[free] = 1
    for pivot, entry in dice.vector(plan.rank) {
      matrix.set(pivot, free, entry)
      vector[pivot] = -entry
    }

    null_space.push(vector)
  }

  SimpleForm { matrix, answer: Answer { rank: plan.rank, null_space } }
}
