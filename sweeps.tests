// These give each loop columns of every kind that it has a path for, and check how far it gets. A
// sweep over buckets that made no columns would meet its claims, and only make views slower.
import ./plain

test "a sweep over readings takes every column that fits in its piece, and no other" {
  layout = WidthLayout.new(7, 7 + each(20, 50, 70, 160, 1590, 1610, 5000), 50)
  readings = plain.jagged(layout.to, 1)
  middle = layout.to * 2 / 3

  var columns = List<Column>()
  over_readings(readings[7..middle], 7, layout, edit columns)
  next = layout.column(columns.size)
  expect columns[columns.size - 1].to <= middle < next.to

  over_readings(readings[next.from..], next.from, layout, edit columns)
  expect columns.size == 50
}

test "a sweep over buckets stops short of the level's end and the last column" {
  layout = WidthLayout.new(100, each(4, 15, 16, 40) * 256 * 30 + 3000, 30)
  buckets = layout.to / 256 + each(-50, 0, 50)
  var columns = [Column { from: 100, to: layout.column(0).to, extent: none }].list()
  over_buckets(plain.jagged(2 * buckets, 2), layout, edit columns)
  expect 8 < columns.size < 30 and columns[columns.size - 1].to <= buckets * 256
}
