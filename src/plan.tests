fn square(size: Int) -> Request { Request { rows: size, columns: size, max_entry: 9 } }

test "a size or a limit below one is refused" {
  bad = each(0, -1, Int.min_value())
  expect Plan.of(Request { ..square(3), rows: bad }) fails :size_below_one
  expect Plan.of(Request { ..square(3), columns: bad }) fails :size_below_one
  expect Plan.of(Request { ..square(3), max_entry: bad }) fails :limit_below_one
}

test "the rank has to fit the shape, and is full unless it's given" {
  wide = Request { ..square(3), columns: 5 }
  expect Plan.of(wide).rank == 3
  expect Plan.of(Request { ..wide, rank: 0 }).rank == 0
  expect Plan.of(Request { ..wide, rank: each(-1, 4) }) fails :rank_out_of_range
}

test "a determinant has to agree with the shape and the rank" {
  expect Plan.of(Request { ..square(3), columns: 4, determinant: 0 }) fails :not_square
  expect Plan.of(Request { ..square(3), rank: 2, determinant: 6 }) fails :determinant_against_rank
  expect Plan.of(Request { ..square(3), rank: 3, determinant: 0 }) fails :determinant_against_rank
  expect Plan.of(Request { ..square(3), determinant: 0 }).rank == 2
}

test "a determinant is refused just past the largest that the limit allows" {
  expect Plan.of(Request { ..square(2), determinant: each(162, -162) }).rank == 2
  too_large = each(163, -163, Int.min_value())
  expect Plan.of(Request { ..square(2), determinant: too_large }) fails :determinant_beyond_limit
}
