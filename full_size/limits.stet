// Checks the built package at its limits. Each run does the one check that it's given the name of,
// so that test/limits.sh can tell how much memory that took.
import spikes { BadCount, Column, Extent, Pyramid, Span, TooManyMissing, ViewError }

fn main() {
  [name] = Env.args() else panic("name one check")
  match "{name}" {
    "widest" => check_widest_view()
    "widest-with-dropout" => check_widest_view_of_a_dropout()
    "most-steps" => check_most_steps()
    "most-wide-steps" => check_most_wide_steps()
    "jumping-clock" => check_jumping_clock()
    "touching-reports" => check_touching_reports()
    else => panic("there's no such check")
  }
}

fn column(from: Size, to: Size, low: i16, high: i16, missing: Size) -> Column {
  Column { from, to, extent: Extent { low, high }, missing }
}

fn blank(from: Size, to: Size) -> Column { Column { from, to, extent: none, missing: to - from } }

fn check_ten_million(columns: [Column], first: Column, last: Column) {
  if columns.size != 10_000_000 { panic("the view has {columns.size} columns") }
  if columns.first() != first { panic("the first column isn't {first}") }
  if columns.last() != last { panic("the last column isn't {last}") }
}

fn check_widest_view() {
  readings: List<i16> = [5, 900, -3]
  var pyramid = Pyramid.new()
  pyramid.add(readings)
  columns = pyramid.columns(0, 3, 10_000_000, (from, to) => readings[from..to])
  check_ten_million(columns, column(0, 1, 5, 5, 0), column(2, 3, -3, -3, 0))
}

fn fours(from: Size, to: Size) -> List<i16> { List.filled(to - from, 4) }

// The reading 4, and then a dropout.
fn lone_reading(missing: Int) -> Pyramid {
  var pyramid = Pyramid.new()
  pyramid.add([4])
  pyramid.add_missing(missing)
  pyramid
}

// No view takes more memory. One piece has all of the columns, and they're made and then copied.
fn check_widest_view_of_a_dropout() {
  columns = lone_reading(2).columns(0, 3, 10_000_000, fours)
  check_ten_million(columns, column(0, 1, 4, 4, 0), blank(2, 3))
}

fn check_most_steps() {
  end = 10_000_000_000
  pyramid = lone_reading(end)
  columns = pyramid.columns_by_step(0, end, 1000, fours)
  check_ten_million(columns, column(0, 1000, 4, 4, 999), blank(end - 1000, end))

  check_steps_refused(pyramid, 1, 1000, :too_many_columns(10_000_001))
  check_steps_refused(pyramid, 0, 1, :too_many_columns(10_000_000_001))
  check_steps_refused(pyramid, 0, 0, :bad_step(0))
}

fn check_steps_refused(pyramid: Pyramid, from: Int, step: Int, expected: ViewError) {
  _ = pyramid.columns_by_step(from, pyramid.size, step, fours) catch e {
    if e != expected { panic("steps of {step}: {e}") }
    return
  }

  panic("steps of {step} weren't refused")
}

fn check_most_wide_steps() {
  var pyramid = lone_reading(10_000_000_000)
  pyramid.add_missing(239_999_999)
  end = pyramid.size
  columns = pyramid.columns_by_step(0, end, 1024, fours)
  check_ten_million(columns, column(0, 1024, 4, 4, 1023), blank(end - 1024, end))
}

fn check_report_refused(edit pyramid: Pyramid, count: Int, reason: Str) {
  (size, dropouts) = (pyramid.size, pyramid.dropouts(0, pyramid.size))
  pyramid.add_missing(count) catch e {
    if "{e}" != reason { panic("a report of {count}: {e}") }
    if pyramid.size != size or pyramid.dropouts(0, size) != dropouts {
      panic("a refused report of {count} changed the recording")
    }

    return
  }

  panic("a report of {count} wasn't refused")
}

fn check_jumping_clock() {
  var pyramid = Pyramid.new()
  pyramid.add([4])
  for _ in 0..10 {
    pyramid.add_missing(10_000_000_000)
    pyramid.add([9])
  }

  check_report_refused(edit pyramid, 1, "{TooManyMissing { count: 1 }}")
  check_report_refused(edit pyramid, 10_000_000_001, "{BadCount { count: 10_000_000_001 }}")
  pyramid.add_missing(0)
  if pyramid.size != 100_000_000_011 { panic("the size is {pyramid.size}") }

  pyramid.add([-2])
  size = 100_000_000_012
  if pyramid.columns(0, size, 1, fours) != [column(0, size, -2, 9, 100_000_000_000)] {
    panic("the view of the whole is wrong")
  }
}

// Reports that touch make one dropout, and all of them count toward the total.
fn check_touching_reports() {
  var pyramid = Pyramid.new()
  for _ in 0..9 { pyramid.add_missing(10_000_000_000) }
  pyramid.add_missing(9_999_999_995)
  check_report_refused(edit pyramid, 6, "{TooManyMissing { count: 6 }}")
  if pyramid.size != 99_999_999_995 { panic("the size is {pyramid.size}") }

  pyramid.add_missing(5)
  if pyramid.dropouts(0, pyramid.size) != [Span { from: 0, to: 100_000_000_000 }] {
    panic("the one dropout is in the wrong place")
  }
}
