import system { FakeStdout }

test "zooming finds the spike, and every chart on the way shows it" {
  start = recording.spike_at - 123_456
  var pyramid = Pyramid.new(), stdout = FakeStdout.new()
  pyramid.add(recording.read(start, start + 200_000))
  with Console = edit stdout {
    zoom_to_peak(pyramid, (from, to) => recording.read(start + from, start + to))
  }

  text = stdout.out.utf8_lossy()
  expect text.ends_with("The spike is reading 123,456, at 30000.\n")
  top_rows = text.lines().filter(line => line.starts_with(" 28672"))
  expect top_rows.size == 4 and top_rows.all(row => row.count("█") == 1)
}

test "a dropout is shaded, and isn't drawn as a value" {
  var pyramid = Pyramid.new(), stdout = FakeStdout.new()
  pyramid.add([5])
  pyramid.add_missing(2)
  pyramid.add([5])
  with Console = edit stdout { draw(pyramid.columns(0, 4, 4, (_, _) => [5])) }

  text = stdout.out.utf8_lossy()
  expect text.count("     0 │█░░█\n") == 1 and text.count("│ ░░\n") == 11
}
