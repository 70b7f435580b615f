// A matrix partway through its scrambling, along with the steps that led to it.
import ./answer { Answer }
import ./matrix { Matrix, Vector }
import ./meaning { leads_to }
import ./simple_form { SimpleForm }
import ./step { Operation, Step }

pub type Draft {
  pub readonly form: SimpleForm,
  pub readonly matrix: Matrix,
  pub readonly steps: List<Step>,
  // Column steps change the answer's vectors. If there will be any, this has a column for each
  // eigenvector, in the answer's order, and then one for the solution.
  pub readonly carried: Matrix,
}
  claim leads_to(@form.matrix, @steps, @matrix)

pub fn Draft.new(take form: SimpleForm) -> Draft {
  var vectors = form.answer.eigenspaces.flat_map(space => space.vectors)
  if form.needs_column_steps and form.solution is some(solution) { vectors.push(solution) }
  var carried = Matrix.zeros(form.matrix.rows.size, vectors.size)
  for column, vector in vectors {
    for row, entry in vector { carried.set(row, column, entry) }
  }

  Draft { matrix: form.matrix, form, steps: [], carried }
}

// Whether the matrix, and the vectors that its steps change, are within the limit.
pub fn Draft.is_within(self, limit: Int) -> Bool {
  @matrix.is_within(limit) and @carried.is_within(limit)
}

// A move is a row step, followed by the column step that restores the eigenvalues if those matter.
// If an entry would overflow, this changes nothing and returns false.
pub fn Draft.make_move(edit self, operation: Operation) -> Bool {
  steps_before = @steps.size
  @take_steps_of(operation) catch error {
    if error is :invalid_step { panic("a move names different rows of the matrix") }
    @rewind_to(steps_before)
    return false
  }

  true
}

// Returns the answer for the matrix as it is now. Row steps alone leave all of it unchanged.
pub fn Draft.answer(self) -> Answer {
  var answer = @form.answer, column = 0
  for edit space in answer.eigenspaces {
    for edit vector in space.vectors {
      vector = with_positive_lead(@carried.column(column))
      column += 1
    }

    if space.value == 0 { answer.null_space = space.vectors }
  }

  answer
}

pub fn Draft.solution(self) -> Vector? {
  first = try @form.solution
  if @form.needs_column_steps { @carried.column(@carried.width - 1) } else { first }
}

fn with_positive_lead(vector: [Int]) -> Vector {
  lead = vector.first_where(entry => entry != 0) else panic("an eigenvector isn't zero")
  vector.map(entry => entry * lead.sign())
}

fn Draft.take_steps_of(edit self, operation: Operation) {
  @record(:rows(operation))
  if @form.needs_column_steps { @record(:columns(operation.counterpart())) }
  @carried.take_step(:rows(operation))
}

fn Draft.record(edit self, step: Step) {
  @matrix.take_step(step)
  @steps.push(step)
}

fn Draft.rewind_to(edit self, step_count: Size) {
  while @steps.size > step_count and @steps.pop() is some(step) {
    @matrix.take_step(step.inverse()) catch _ { panic("a step that was taken can be undone") }
  }
}
