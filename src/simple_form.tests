import random
import ./oracle
import ./request { Request }

test "a reduced form has its rank, and a whole basis of its null space" {
  rank = each(0..=3)
  var dice = Dice.new(random.new(each(0..5)), max_entry: 9, attempt: each(0, 50))
  form = reduced_form(Plan.of(Request { rows: 3, columns: 5, max_entry: 9, rank }), edit dice)
  expect oracle.rank_of(form.matrix.rows) == rank
  expect oracle.rank_of(form.answer.null_space) == 5 - rank
  for vector in form.answer.null_space {
    expect oracle.product(form.matrix.rows, vector).all(entry => entry.is_zero())
  }

  // Row steps could never fill a blank column.
  for column in 0..5 {
    expect rank == 0 or form.matrix.rows.any(row => row[column] != 0)
  }
}

test "factors multiply to their number" (number: Int, extra: u8, seed: Int) {
  if number == 0 { return }
  var dice = Dice.new(random.new(seed), max_entry: 9, attempt: each(0, 51)), product: i128 = 1
  for factor in factors(number, 1 + Int(extra), edit dice) { product *= factor }
  expect product == number
}
