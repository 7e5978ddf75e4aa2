fn plot(column: i32, variety: Int, harvest: F64?) -> Plot {
  Plot { row: 1, column, variety, harvest }
}

test "a zero yield and a lost plot are both accepted" {
  check([plot(1, 7, 0.0), plot(2, 7, 5.0), plot(3, 8, none)])
}

test "a yield that can't be real is refused" {
  harvest = each(-9.0, F64.nan(), F64.infinity(), F64.max_value())
  expect check([plot(1, 7, 4.0), plot(2, 7, 5.0), plot(3, 8, harvest)]) fails :bad_harvest(2)
}

test "two plots can't share a position, even if one was lost" {
  expect check([plot(1, 7, 4.0), plot(2, 7, 5.0), plot(1, 8, none)]) fails :repeated_position(2)
}
