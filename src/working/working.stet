// A matrix, and the steps that were taken on it.
import ./big_matrix { BigMatrix }
import ./row_step { RowStep }

// A step, and the matrix after it.
pub data Stage { step: RowStep, matrix: BigMatrix }

pub type Working { pub readonly start: BigMatrix, pub readonly stages: List<Stage> }

pub Working is Equal

internal fn Working.new(take start: BigMatrix) -> Working { Working { start, stages: [] } }

// The matrix after the last step.
pub fn Working.end(self) -> read BigMatrix {
  if @stages.is_empty() { @start } else { @stages[@stages.size - 1].matrix }
}

internal fn Working.take_step(edit self, take step: RowStep) {
  matrix = @end().after(step)
  @stages.push(Stage { step, matrix })
}

// A working prints its start, and then each step above its matrix, with blank lines between.
pub Working is Shown {
  fn text(self) -> Text {
    var text = "{@start}"
    for stage in @stages { text.add("\n\n{stage.step}\n{stage.matrix}") }

    text
  }
}
