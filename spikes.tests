import ./plain

fn pyramid_of(readings: [i16]) -> Pyramid {
  var pyramid = Pyramid.new()
  pyramid.add(readings)
  pyramid
}

// Adds a chunk of each size in turn, and then whatever is left.
fn pyramid_of_chunks(readings: [i16], sizes: [u16]) -> Pyramid {
  var pyramid = Pyramid.new(), at = 0
  for size in sizes {
    end = min(at + size, readings.size)
    pyramid.add(readings[at..end])
    at = end
  }

  pyramid.add(readings[at..])
  pyramid
}

test "a bucket that's filled over several chunks has all of their readings" {
  var pyramid = Pyramid.new()
  pyramid.add([7, -3])
  pyramid.add([])
  pyramid.add([9])
  expect pyramid.size == 3 and pyramid.unfinished == Extent { low: -3, high: 9 }

  pyramid.add(List.filled(253, i16(0)) + [50])
  expect pyramid.levels.extent(0, 1) == Extent { low: -3, high: 9 }
  expect pyramid.size == 257 and pyramid.unfinished == Extent { low: 50, high: 50 }
}

// The whole pyramids are compared, so no later question could tell them apart.
test "any chunks build the same pyramid" (seed: u64, size: u16, chunk_sizes: List<u16>) {
  readings = plain.wandering(size, seed)
  expect pyramid_of_chunks(readings, chunk_sizes) == pyramid_of(readings)
}

test "chunks on either side of a bucket's size build the same pyramid" {
  readings = plain.wandering(70_001, 2)
  size = each(1, 2, 255, 256, 257, 4095, 4096, 4097, 65_535, 65_536, 65_537)
  var pyramid = Pyramid.new()
  for chunk in readings.chunks(size) { pyramid.add(chunk) }
  expect pyramid == pyramid_of(readings)
}
