// A program of its own, which has the `read` from README.md's dropout example, and catches any
// failure right at each view.
import spikes { Pyramid }

const stored: List<i16> = [5, 900, -3, 7, 6]

fn main() {
  var pyramid = Pyramid.new()
  pyramid.add([5, 900])
  pyramid.add_missing(5)
  pyramid.add([-3, 7, 6])
  pyramid.add_missing(2)

  whole = "-3 to 900, 7 missing"
  check(by_width(pyramid, 13, 4), "0..13 isn't a range of the 12 readings")
  check(by_step(pyramid, 12, 0), "a view needs a step of at least 1, and was given 0")
  check(by_width(pyramid, 12, 1), whole)
  check(by_step(pyramid, 12, 12), whole)
}

fn by_width(pyramid: Pyramid, end: Int, width: Int) -> Text {
  columns = pyramid.columns(0, end, width, (from, to) => {
    skipped = pyramid.count_missing(0, from)
    stored[from - skipped..to - skipped]
  }) catch e {
    return "{e}"
  }

  describe(columns)
}

fn by_step(pyramid: Pyramid, end: Int, step: Int) -> Text {
  columns = pyramid.columns_by_step(0, end, step, (from, to) => {
    skipped = pyramid.count_missing(0, from)
    stored[from - skipped..to - skipped]
  }) catch e {
    return "{e}"
  }

  describe(columns)
}

fn describe(columns: [spikes.Column]) -> Text {
  [column] = columns else panic("there should be one column")
  extent = column.extent else panic("some readings arrived")
  "{extent.low} to {extent.high}, {column.missing} missing"
}

fn check(shown: Str, expected: Str) {
  Console.print(shown)
  if shown != expected { panic("expected {expected}") }
}
