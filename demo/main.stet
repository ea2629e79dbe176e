// Feeds a billion readings to a pyramid, and then zooms in on the highest, drawing a chart at each
// step. Dropouts are shaded.
import spikes { Column, Pyramid }
import ./recording

const chunk_size = 1 << 16
const width = 72

// Each row of a chart stands for this many values, and the rows run from -16,384 to 32,767.
const row_height = 4096
const lowest_row = -4
const highest_row = 7

fn main() {
  var pyramid = Pyramid.new()
  for (from, to) in recording.dropouts {
    feed_up_to(edit pyramid, from)
    pyramid.add_missing(to - from)
  }

  feed_up_to(edit pyramid, recording.size)
  for dropout in pyramid.dropouts(0, pyramid.size) {
    Console.print("░ Missing: {dropout.from.with_commas()} to {dropout.to.with_commas()}")
  }

  Console.print("")
  zoom_to_peak(pyramid, recording.read)
}

fn feed_up_to(edit pyramid: Pyramid, end: Size) {
  while pyramid.size < end {
    pyramid.add(recording.read(pyramid.size, min(pyramid.size + chunk_size, end)))
  }
}

fn zoom_to_peak(pyramid: Pyramid, read: fn(Size, Size) -> List<i16>) {
  var from = 0, to = pyramid.size
  loop {
    columns = pyramid.columns(from, to, width, read)
    high = columns.filter_map(column => column.extent?.high).max() else panic("a reading arrived")
    peak = columns.first_where(column => column.extent?.high == high) else panic("one has the high")
    Console.print("Readings {from.with_commas()} to {to.with_commas()}")
    draw(columns)
    if peak.to - peak.from == 1 {
      Console.print("The spike is reading {peak.from.with_commas()}, at {high}.")
      return
    }

    // Center the next view on the highest column, and keep all of that column in it.
    margin = max(peak.to - peak.from, width / 2 - 1)
    (from, to) = (max(peak.from - margin, 0), min(peak.to + margin, pyramid.size))
  }
}

fn draw(columns: [Column]) {
  for row in reverse lowest_row..=highest_row {
    (bottom, top) = (row * row_height, (row + 1) * row_height)
    cells = columns.map(column => cell(column, bottom, top))
    Console.print("{"{bottom}".pad_start(6)} │{cells.join("")}".trim_end())
  }

  Console.print("")
}

fn cell(column: Column, bottom: Int, top: Int) -> Text {
  if column.extent is some(extent) and extent.high >= bottom and extent.low < top { return "█" }

  // A column is shaded if most of it is missing.
  if 2 * column.missing > column.to - column.from { "░" } else { " " }
}
