import ./draft { diagonal_form }

test "an addition that's turned down leaves no trace but its effort" {
  start = Trial.new(diagonal_form(2, 5), max_entry: 5)
  var trial = copy start
  expect not trial.add_within_limit(0, 1, -2)
  expect trial.effort > 0
  expect trial == Trial { ..start, effort: trial.effort }
}

test "a move that overflows halfway leaves no trace" {
  start = Trial.new(diagonal_form(Int.max_value(), 1), max_entry: 9)
  var trial = copy start
  expect not trial.make_move(:add(0, 1, 2))
  expect trial == start
}

test "the limit covers the right side that a chosen solution will give" {
  expect not Trial.new(diagonal_form(2, 5), max_entry: 9, chosen: [1, 2]).is_within_limit()

  // These moves give [[2, -3], [0, 5]] and [[2, 3], [0, 5]], with the right sides 5, 5 and 11, 5.
  var trial = Trial.new(diagonal_form(2, 5), max_entry: 9, chosen: [4, 1])
  expect trial.is_within_limit()
  expect not trial.add_within_limit(0, 1, 1)
  expect trial.add_within_limit(0, 1, -1)
}

type Multiplier = Int where -3 <= it <= 3

test "an addition's excess is foretold exactly" (
  values: [i8; 2],
  numbers: [i8; 2],
  additions: [(Bool, Multiplier); 3],
) {
  chosen: Vector? = each(none, numbers.map(number => Int(number)))
  var trial = Trial.new(diagonal_form(values[0], values[1]), max_entry: 9, chosen)
  for (is_upward, times) in additions {
    (target, source) = (Int(not is_upward), Int(is_upward))
    foretold = trial.gauge.excess_after(trial.draft, target, source, times)
    expect trial.make_move(:add(target, source, times))
    expect trial.gauge.excess_after(trial.draft, target, source, times: 0) == foretold
  }
}
