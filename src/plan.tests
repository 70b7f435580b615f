fn sized(size: Int) -> Request { Request { rows: size, columns: size, max_entry: 9 } }

test "a size or a limit below one is refused" {
  bad = each(0, -1, Int.min_value())
  expect Plan.of(Request { ..sized(3), rows: bad }) fails :size_below_one
  expect Plan.of(Request { ..sized(3), columns: bad }) fails :size_below_one
  expect Plan.of(Request { ..sized(3), max_entry: bad }) fails :limit_below_one
}

test "the rank has to fit the shape, and is full unless it's given" {
  wide = Request { ..sized(3), columns: 5 }
  expect Plan.of(wide).rank == 3
  expect Plan.of(Request { ..wide, rank: 0 }).rank == 0
  expect Plan.of(Request { ..wide, rank: each(-1, 4) }) fails :rank_out_of_range
}

test "a determinant has to agree with the shape and the rank" {
  expect Plan.of(Request { ..sized(3), columns: 4, determinant: 0 }) fails :not_square
  expect Plan.of(Request { ..sized(3), rank: 2, determinant: 6 }) fails :determinant_against_rank
  expect Plan.of(Request { ..sized(3), rank: 3, determinant: 0 }) fails :determinant_against_rank
  expect Plan.of(Request { ..sized(3), determinant: 0 }).rank == 2
}

test "a determinant is refused just past the largest that the limit allows" {
  expect Plan.of(Request { ..sized(2), determinant: each(162, -162) }).rank == 2
  too_large = each(163, -163, Int.min_value())
  expect Plan.of(Request { ..sized(2), determinant: too_large }) fails :determinant_beyond_limit
}

test "eigenvalues have to agree with the size, the rank and the determinant" {
  request = Request { ..sized(3), eigenvalues: [1, 2, 3] }
  expect Plan.of(Request { ..request, rank: 3, determinant: 6 }).rank == 3
  expect Plan.of(Request { ..request, columns: 4 }) fails :not_square
  expect Plan.of(Request { ..request, eigenvalues: [] }) fails :eigenvalues_against_size
  expect Plan.of(Request { ..request, rank: 2 }) fails :eigenvalues_against_rank
  determinant = each(0, -6)
  expect Plan.of(Request { ..request, determinant }) fails :eigenvalues_against_determinant
}

test "zero eigenvalues leave a range of ranks" {
  request = Request { ..sized(3), eigenvalues: [0, 0, 3] }
  expect Plan.of(Request { ..request, rank: 1 }).rank == 1
  expect Plan.of(Request { ..request, rank: 2 }).rank == 2
  expect Plan.of(Request { ..request, rank: each(0, 3) }) fails :eigenvalues_against_rank
}

test "with eigenvalues, a rank that's left out is the lowest that forces no giveaways" {
  expect Plan.of(Request { ..sized(2), eigenvalues: [0, 3] }).rank == 1
  expect Plan.of(Request { ..sized(4), eigenvalues: [0, 0, 0, 3] }).rank == 2
  expect Plan.of(Request { ..sized(5), eigenvalues: [0, 0, 1, 2, 3] }).rank == 3
}

test "eigenvalues are refused if their sum or their squares are too large" {
  expect Plan.of(Request { ..sized(2), eigenvalues: [18, 0] }).rank == 1
  expect Plan.of(Request { ..sized(2), eigenvalues: [10, 9] }) fails :eigenvalues_beyond_limit
  expect Plan.of(Request { ..sized(2), eigenvalues: [13, -13] }) fails :eigenvalues_beyond_limit
}

test "a chosen solution has to have one number for each unknown" {
  wide = Request { ..sized(2), columns: 3 }
  expect Plan.of(wide, :infinitely_many, [2, -1, 3]).chosen == [2, -1, 3]
  chosen: Vector = each([], [2, -1], [2, -1, 3, 1])
  expect Plan.of(wide, :infinitely_many, chosen) fails :solution_against_size
}

test "a system with no solution can't have a chosen one, of any length" {
  chosen: Vector = each([], [2, -1], [2, -1, 3])
  expect Plan.of(sized(3), :no_solution, chosen) fails :solution_against_no_solution
}

test "a chosen solution is refused just past the limit" {
  expect Plan.of(sized(2), :exactly_one, [9, -9]).chosen == [9, -9]
  too_large = each(10, -10, Int.min_value(), Int.max_value())
  expect Plan.of(sized(2), :exactly_one, [1, too_large]) fails :solution_beyond_limit
}
