// The reversible whole-number steps that scramble a matrix.

// Any Int that can be negated, so that every addition can be undone.
pub type Multiple = Int where it > Int.min_value()

// An elementary operation on rows or on columns, which are counted from 0.
pub type Operation =
  | add(target: Size, source: Size, times: Multiple)
  | swap(first: Size, second: Size)
  | negate(target: Size)

pub type Step = rows(Operation) | columns(Operation)

// Whether this is reversible, and names only lines that exist when there are `count` of them.
pub fn Operation.is_valid(self, count: Int) -> Bool {
  match self {
    :add(target, source, _) => target < count and source < count and target != source
    :swap(first, second) => first < count and second < count
    :negate(target) => target < count
  }
}

pub fn Operation.inverse(self) -> Operation {
  if self is :add(target, source, times) { :add(target, source, -times) } else { self }
}

// If this multiplies the rows by E, its counterpart multiplies the columns by the inverse of E.
// Together they leave the eigenvalues as they were.
internal fn Operation.counterpart(self) -> Operation {
  if self is :add(target, source, times) { :add(source, target, -times) } else { self }
}

// Returns the step that undoes this one.
pub fn Step.inverse(self) -> Step {
  match self {
    :rows(operation) => :rows(operation.inverse())
    :columns(operation) => :columns(operation.inverse())
  }
}

// A step prints as a textbook has it, counting from 1: "R2 -> R2 - 3 R1".
pub Step is Shown {
  fn text(self) -> Text {
    match self {
      :rows(operation) => notation(operation, "R")
      :columns(operation) => notation(operation, "C")
    }
  }
}

fn notation(operation: Operation, letter: Str) -> Text {
  match operation {
    :add(target, source, times) => {
      sign = if times < 0 { "-" } else { "+" }
      factor = if times.abs() == 1 { "" } else { "{times.abs()} " }
      "{letter}{target + 1} -> {letter}{target + 1} {sign} {factor}{letter}{source + 1}"
    }
    :swap(first, second) => "{letter}{first + 1} <-> {letter}{second + 1}"
    :negate(target) => "{letter}{target + 1} -> -{letter}{target + 1}"
  }
}
