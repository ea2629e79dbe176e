// A pyramid of lows and highs, so that a chart can zoom through a long recording without losing a
// spike.

pub module

import ./extents { Extent, bucket_size }
import ./levels { Levels }

// A summary of a recording, in less than a hundredth of its memory. It keeps no raw readings.
pub type Pyramid {
  // How many readings have been added.
  pub readonly size: Size,
  levels: Levels,
  // The extent of the newest readings, which don't yet fill a bucket.
  unfinished: Extent,
}

pub fn Pyramid.new() -> Pyramid {
  Pyramid { size: 0, levels: Levels.new(), unfinished: extents.nothing }
}

// Adds the recording's next readings. A chunk can have any size, and isn't needed after the call.
pub fn Pyramid.add(edit self, chunk: [i16]) {
  room = @size.round_up(bucket_size) - @size
  @size += chunk.size
  if chunk.size < room {
    @unfinished = @unfinished.join(extents.of_readings(chunk))
    return
  }

  if room > 0 {
    @levels.add_bucket(@unfinished.join(extents.of_readings(chunk[..room])))
  }

  end = room + (chunk.size - room).round_down(bucket_size)
  @levels.add_readings(chunk[room..end])
  @unfinished = extents.of_readings(chunk[end..])
}
