// What a view asks to read back. The checked views of the other files test the limits on that too.
import ../plain
import ../spikes { Pyramid, ViewError }
import ./helpers {
  Scale, Unplugged, as_plain, blank, checked_patchy_view, column, draw_from, positions_of,
  pyramid_of, pyramid_of_positions, ramp, two_dropouts, unplugged, zeros,
}

// A close view reads its range in large pieces, and a wide one reads only where it splits a bucket.

// Returns the ranges that a view of 300,000 readings asks to read back.
fn reads_for(from: Int, to: Int, scale: Scale) -> List<(Int, Int)> {
  readings = zeros(0, 300_000)
  draw_from(pyramid_of(readings), positions_of(readings), from, to, scale).reads
}

test "a wide view reads back only its ragged ends, and a close one reads large pieces" {
  expect reads_for(0, 300_000, :width(100)) == []
  expect reads_for(100, 299_000, :width(100)) == [(100, 256), (298_752, 299_000)]
  expect reads_for(0, 100_000, :width(100)) == [(0, 65_536), (65_000, 100_000)]
}

test "small steps are read in large pieces, and large ones only where they split a bucket" {
  expect reads_for(500, 100_000, :step(1000)) == [(500, 65_000), (65_000, 100_000)]
  expect reads_for(0, 300_000, :step(200_000)) == [(199_936, 200_000), (200_000, 200_192)]
  expect reads_for(0, 300_000, :step(1024)) == []
}

test "a step of 1,024 reads back only its ragged ends, and one of 1,023 reads the whole range" {
  (readings, step) = (ramp(0, 2304), each(1024, 1023))
  drawn = draw_from(pyramid_of(readings), positions_of(readings), 1000, 2100, :step(step))
  expect drawn.reads == if step == 1024 { [(1000, 1024), (2048, 2100)] } else { [(1000, 2100)] }
  expect drawn.columns == [(1000, step), (step, 2 * step), (2 * step, 2100)].map(((from, to)) => {
    column(from, to, i16(from), i16(to - 1), 0)
  })
}

// A missing position is never read back.

test "a view of a dropout needs no read, and a bad read beside one fails the view" {
  pyramid = pyramid_of_positions(two_dropouts)
  expect pyramid.columns(2, 7, 1, unplugged) == [blank(2, 7)]
  expect pyramid.columns(2, 8, 1, unplugged) fails Unplugged {}
  expect pyramid.columns(0, 12, 4, (a, b) => zeros(a, b - 1)) fails ViewError.wrong_count(2, 1)

  // The two reads would add up to the right count.
  expect pyramid.columns(0, 12, 4, (a, b) => zeros(b - a, 5)) fails ViewError.wrong_count(2, 3)
}

test "steps within a dropout need no read, and a failed read elsewhere fails the view" {
  pyramid = pyramid_of_positions(two_dropouts)
  expect pyramid.columns_by_step(2, 6, 2, unplugged) == [blank(2, 4), blank(4, 6)]
  expect pyramid.columns_by_step(0, 12, 4, unplugged) fails Unplugged {}
}

test "a wide view whose ends are both in dropouts needs no read" {
  var pyramid = Pyramid.new()
  pyramid.add_missing(300)
  pyramid.add(List.filled(1500, i16(7)))
  pyramid.add_missing(600)
  expect pyramid.columns(100, 2300, 2, unplugged)
    == [column(100, 1280, 7, 7, 200), column(1280, 2300, 7, 7, 500)]
}

// With nothing missing, both of the view's pieces would have 65,000..65,536.
test "dropouts where two pieces would overlap add only one read each" {
  var positions = List.filled(100_000, some(i16(1)))
  for at in 65_100..65_500 by 2 { positions[at] = none }
  _ = checked_patchy_view(pyramid_of_positions(positions), positions, 0, 100_000, 100)
}

// Returning the right readings is up to the caller.

// README.md has this example.
test "a caller who stores only what arrived finds its place by the count" {
  pyramid = pyramid_of_positions(two_dropouts)
  stored: List<i16> = [5, 900, -3, 7, 6]
  columns = pyramid.columns(0, pyramid.size, 4, (from, to) => {
    skipped = pyramid.count_missing(0, from)
    stored[from - skipped..to - skipped]
  })

  expect columns.map(as_plain) == plain.view(two_dropouts, 0, 12, 4)
}

// README.md warns of this.
test "a read that returns other readings fails no view, and hides a spike from a close one" {
  var readings = zeros(0, 1_000_000)
  readings[654_321] = 900
  pyramid = pyramid_of(readings)
  expect pyramid.columns_by_step(600_000, 660_000, 60_000, zeros)
    == [column(600_000, 660_000, 0, 900, 0)]
  expect pyramid.columns_by_step(654_000, 655_000, 1000, zeros)
    == [column(654_000, 655_000, 0, 0, 0)]
}
