// Draws small whole-number matrices and systems of equations, along with their exact answers.
//
// Each starts as a simple form whose answer can be read off, and is scrambled by reversible steps.

pub module

import random
import ./src/answer
import ./src/dice { Dice }
import ./src/matrix
import ./src/plan { Plan }
import ./src/request
import ./src/scramble { scramble }
import ./src/simple_form { SimpleForm }
import ./src/step

pub type Eigenspace = answer.Eigenspace

pub type Multiple = step.Multiple

pub type Request = request.Request
pub type Contradiction = request.Contradiction
pub type Answer = answer.Answer
pub type Matrix = matrix.Matrix
pub type Vector = matrix.Vector
pub type StepError = matrix.StepError
pub type Step = step.Step
pub type Operation = step.Operation

pub data Problem {
  matrix: Matrix,
  answer: Answer,
  simple_form: Matrix,
  // These lead from the simple form to the matrix.
  steps: List<Step>,
}

// The search gave up. The request has no known contradiction, but its limit leaves little room.
pub data NotFound { attempts: Size }

pub NotFound is Shown {
  fn text(self) -> Text {
    "found no problem in {@attempts.with_noun("attempt")}: raise max_entry, or else max_attempts"
  }
}

pub const default_attempts = 2_000

// Draws a matrix that meets the request. The same request and seed give the same problem.
pub fn draw_matrix(wanted: Request, seed: Int, max_attempts: Size = default_attempts) -> Problem
    fails Contradiction | NotFound {
  plan = Plan.of(wanted)
  var rng = random.new(seed)
  for attempt in 0..max_attempts {
    var dice = Dice.new(random.new(rng.next()), plan.max_entry, attempt)
    form = SimpleForm.draw(plan, edit dice) else continue
    found = scramble(plan, form, edit rng) else continue
    return Problem {
      matrix: found.matrix,
      answer: found.answer(),
      simple_form: form.matrix,
      steps: found.steps,
    }
  }

  fail NotFound { attempts: max_attempts }
}
