// Turns the parts of a working into values that a test can write out.
import tidymatrix { BigMatrix, Working }
import ../src/oracle { Rows }

pub fn rows_of(matrix: BigMatrix) -> Rows { matrix.rows.map(row => row.value) }

pub fn steps_of(working: Working) -> List<Text> { working.stages.map(stage => "{stage.step}") }
