part of rows

// Spells `joined` out for one row, so that a proof can follow the shuffles.
proof fn joins_lane_by_lane(row: Row) {
  claim joined(row).low == least_of_sixteen(row, 0)
  claim joined(row).high == ~least_of_sixteen(row, 1)
}

// The least of every other lane, starting from `first`.
spec fn least_of_sixteen(row: Row, first: Int) -> i16 {
  require 0 <= first < 2

  min(
    min(least_of_four(row, first), least_of_four(row, first + 16)),
    min(least_of_four(row, first + 8), least_of_four(row, first + 24)),
  )
}

spec fn least_of_four(row: Row, first: Int) -> i16 {
  require 0 <= first < lanes - 6

  min(min(row[first], row[first + 2]), min(row[first + 4], row[first + 6]))
}
