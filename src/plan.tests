fn square(size: Int) -> Request { Request { rows: size, columns: size, max_entry: 9 } }

test "a size or a limit below one is refused" {
  bad = each(0, -1, Int.min_value())
  expect Plan.of(Request { ..square(3), rows: bad }) fails :size_below_one
  expect Plan.of(Request { ..square(3), columns: bad }) fails :size_below_one
  expect Plan.of(Request { ..square(3), max_entry: bad }) fails :limit_below_one
}

test "the rank has to fit the shape, and is full unless it's given" {
  wide = Request { ..square(3), columns: 5 }
  expect Plan.of(wide).rank == 3
  expect Plan.of(Request { ..wide, rank: 0 }).rank == 0
  expect Plan.of(Request { ..wide, rank: each(-1, 4) }) fails :rank_out_of_range
}
