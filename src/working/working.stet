// A matrix, and the steps that were taken on it.
import ../algebra/grid { Grid }
import ../algebra/row_steps { have_same_solutions, is_row_step, step_keeps_solutions }
import ./big_matrix { BigMatrix }
import ./row_step { RowStep }

// A step, and the matrix after it.
pub data Stage { step: RowStep, matrix: BigMatrix }

pub type Working { pub readonly start: BigMatrix, pub readonly stages: List<Stage> }
  // Each step, done exactly on the matrix before it, gives the matrix that's shown.
  claim every at, stage in @stages {
    is_row_step(reached(@start, @stages, at), stage.step, stage.matrix.grid())
  }

  // No step gains or loses a solution.
  claim every stage in @stages { have_same_solutions(@start.grid(), stage.matrix.grid()) }

// The matrix after that many steps.
pub spec fn reached(start: BigMatrix, stages: [Stage], count: Int) -> Grid {
  if 0 < count <= stages.size { stages[count - 1].matrix.grid() } else { start.grid() }
}

pub Working is Equal

internal fn Working.new(take start: BigMatrix) -> Working { Working { start, stages: [] } }

// The matrix after the last step.
pub fn Working.end(self) -> read BigMatrix {
  if @stages.is_empty() { @start } else { @stages[@stages.size - 1].matrix }
}

internal fn Working.take_step(edit self, take step: RowStep) {
  claim @start == old @start

  matrix = @end().after(step)
  proof step_keeps_solutions(@end().grid(), step, matrix.grid())
  @stages.push(Stage { step, matrix })
}

// A working prints its start, and then each step above its matrix, with blank lines between.
pub Working is Shown {
  fn text(self) -> Text {
    var text = "{@start}"
    for stage in @stages { text.add("\n\n{stage.step}\n{stage.matrix}") }

    text
  }
}
