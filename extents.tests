test "an extent reaches both ends of the 16-bit range" {
  expect of_readings([0, -32_768, 32_767]) == Extent { low: -32_768, high: 32_767 }
  expect of_readings([32_767]) == Extent { low: 32_767, high: 32_767 }
  expect of_readings([-32_768]) == Extent { low: -32_768, high: -32_768 }
}

test "joining two extents is the same as scanning both lists" (a: List<i16>, b: List<i16>) {
  expect of_readings(a).join(of_readings(b)) == of_readings(a + b)
}

// Five buckets are one for each stream, and one that's left over.
test "a spike at any place in a bucket shows in that bucket alone" {
  (high_in, low_in) = each((0, 1), (1, 2), (2, 3), (3, 4), (4, 0))
  for at in 0..bucket_size {
    var readings = List.filled(5 * bucket_size, i16(5)), pairs = [i16(0); 10]
    readings[high_in * bucket_size + at] = 900
    readings[low_in * bucket_size + at] = -900
    reduce_readings(readings, edit pairs)
    for i in 0..5 {
      expect pair_at(pairs, i).low == if i == low_in { -900 } else { 5 }
      expect pair_at(pairs, i).high == if i == high_in { 900 } else { 5 }
    }
  }
}

test "a bucket can reach both ends of the 16-bit range" {
  (low, high): (i16, i16) = each((-32_768, -32_768), (-32_768, 32_767), (32_767, 32_767))
  var pairs = [i16(0); 2]
  reduce_readings([low, high].repeat(bucket_size / 2), edit pairs)
  expect pair_at(pairs, 0) == Extent { low, high }
}

test "a spike at any place in a group of buckets shows in that group alone" {
  for at in 0..fan_out {
    var below = [i16(-5), ~i16(5)].repeat(3 * fan_out), pairs = [i16(0); 6]
    below[2 * (fan_out + at) + 1] = ~i16(900)
    below[2 * (2 * fan_out + at)] = -900
    reduce_buckets(below, edit pairs)
    expect pairs == [-5, ~i16(5), -5, ~i16(900), -900, ~i16(5)]
  }
}

// The readings rise or fall steadily, so a bucket that's off by one reading gets another answer.
test "a short chunk's ragged ends can have any length" {
  sign = each(1, -1)
  readings = List.filled_by(3 * bucket_size, i => i16(sign * i))
  for room in 1..=bucket_size {
    for left in [0, room - 1, bucket_size - room, bucket_size + room - 1] {
      var pairs = List<i16>()
      left_over = append_buckets(readings[..room + left], room, nothing, edit pairs)
      expect pair_at(pairs, 0) == of_readings(readings[..room])
      expect left_over == of_readings(readings[room + left.round_down(bucket_size)..room + left])
    }
  }
}
