test "an extent reaches both ends of the 16-bit range" {
  expect of_readings([0, -32_768, 32_767]) == Extent { low: -32_768, high: 32_767 }
  expect of_readings([32_767]) == Extent { low: 32_767, high: 32_767 }
  expect of_readings([-32_768]) == Extent { low: -32_768, high: -32_768 }
}

test "joining two extents is the same as scanning both lists" (a: List<i16>, b: List<i16>) {
  expect of_readings(a).join(of_readings(b)) == of_readings(a + b)
}

test "a spike at any place in a bucket shows in that bucket alone" {
  for at in 0..bucket_size {
    var readings = List.filled(3 * bucket_size, i16(5))
    readings[bucket_size + at] = 900
    readings[2 * bucket_size + at] = -900
    var lows = [i16(0); 3], highs = [i16(0); 3]
    reduce_readings(readings, edit lows, edit highs)
    expect lows == [5, 5, -900] and highs == [5, 900, 5]
  }
}

test "a spike at any place in a group of buckets shows in that group alone" {
  for at in 0..fan_out {
    var lows_below = List.filled(3 * fan_out, i16(-5))
    var highs_below = List.filled(3 * fan_out, i16(5))
    highs_below[fan_out + at] = 900
    lows_below[2 * fan_out + at] = -900
    var lows = [i16(0); 3], highs = [i16(0); 3]
    reduce_buckets(lows_below, highs_below, edit lows, edit highs)
    expect lows == [-5, -5, -900] and highs == [5, 900, 5]
  }
}
