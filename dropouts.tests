import ./plain

test "dropouts that touch are one, and those with a position between them aren't" {
  var dropouts = Dropouts.new()
  for (from, to) in [(0, 2), (2, 5), (6, 7)] { dropouts.add(from, to) }
  expect dropouts.within(0, 9) == [Span { from: 0, to: 5 }, Span { from: 6, to: 7 }]
  expect dropouts.count(0, 9) == 6
}

test "an empty range has no dropouts, even inside one" {
  var dropouts = Dropouts.new()
  dropouts.add(2, 7)
  expect dropouts.within(4, 4) == [] and dropouts.count(4, 4) == 0
}

test "every range's count and dropouts match a plain scan" (is_missing: [Bool; 24]) {
  positions = is_missing.map(missing => if missing { none } else { some(i16(0)) })
  var dropouts = Dropouts.new()
  for at, missing in is_missing {
    if missing { dropouts.add(at, at + 1) }
  }

  expect dropouts.count_all() == plain.missing(positions)
  counts = dropouts.count_each(0, List.filled_by(positions.size + 1, to => Size(to)))
  for to in 0..=positions.size {
    expect counts[..to + 1].sum() == plain.missing(positions[..to])
    for from in 0..=to {
      expect dropouts.count(from, to) == plain.missing(positions[from..to])
      expect dropouts.within(from, to).map(span => (Int(span.from), Int(span.to)))
        == plain.dropouts(positions, from, to)
    }
  }
}
