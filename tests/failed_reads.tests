// What a view does when a read goes wrong.
import ../spikes { BadCount, Span, TooManyMissing, ViewError }
import ./helpers {
  Scale, Unplugged, draw, draw_from, positions_of, pyramid_of, pyramid_of_positions, zeros,
}

data LostRead { number: Int }

// A read that fails or has the wrong count fails the view.

test "the caller's own failure comes back from a view" {
  pyramid = pyramid_of(zeros(0, 9000))
  expect pyramid.columns(1, each(10, 9000), 2, (_, _) => fail Unplugged {}) fails Unplugged {}
}

test "a read that's too short or too long fails the view" {
  pyramid = pyramid_of(zeros(0, 9000))
  (from, to, asked) = each((0, 10, 10), (200, 9000, 56), (0, 8200, 8))
  extra = each(-1, 1)
  expect pyramid.columns(from, to, 2, (a, b) => zeros(a, b + extra)) fails ViewError.wrong_count(
    asked,
    asked + extra,
  )
}

// The claim that a short read fails only covers a `read` with no effects, and this one has one.
test "a short read fails the view even if the earlier ones were whole" {
  pyramid = pyramid_of(zeros(0, 100_000))
  (from, to, width, asked) = each((0, 100_000, 100, 35_000), (200, 8200, 2, 8))
  var reads = 0
  expect pyramid.columns(from, to, width, (a, b) => {
    reads += 1
    zeros(a, b - Int(reads == 2))
  }) fails ViewError.wrong_count(asked, asked - 1)
}

// Spoils each of a view's reads in turn, in a recording of `size` zeros with some `missing`. The
// claims can't see the calls of `read` itself, so this counts them.
fn check_each_spoiled_read(
  size: Size,
  missing: [Size],
  range: Span,
  scale: Scale,
  reads_needed: Size,
) {
  var positions = positions_of(zeros(0, size))
  for at in missing { positions[at] = none }
  pyramid = pyramid_of_positions(positions)
  wanted = draw_from(pyramid, positions, range.from, range.to, scale).reads
  expect wanted.size == reads_needed

  for earlier, (from, to) in wanted {
    var reads = 0
    expect draw(pyramid, range.from, range.to, scale, (a, b) => {
      reads += 1
      if reads > earlier { fail LostRead { number: reads } }
      zeros(a, b)
    }) fails LostRead { number: earlier + 1 }

    expect reads == earlier + 1

    for extra in [-1, 1] {
      reads = 0
      expect draw(pyramid, range.from, range.to, scale, (a, b) => {
        reads += 1
        zeros(a, if reads > earlier { b + extra } else { b })
      }) fails ViewError.wrong_count(to - from, to - from + extra)

      expect reads == earlier + 1
    }
  }
}

test "whichever read fails or is the wrong size, the view stops there with that failure" {
  for (width, reads) in [(1, 2), (100, 2), (1000, 4), (210_000, 4)] {
    check_each_spoiled_read(200_000, [], Span { from: 200, to: 199_000 }, :width(width), reads)
  }

  // In the rest, dropouts split some of the reads.
  for (width, reads) in [(2, 4), (100, 3)] {
    check_each_spoiled_read(9000, [220, 8200], Span { from: 200, to: 8250 }, :width(width), reads)
  }

  for (step, reads) in [(1000, 4), (46_600, 8)] {
    check_each_spoiled_read(140_000, [220], Span { from: 200, to: 139_900 }, :step(step), reads)
  }
}

// A read's failure can be caught right at the view, as it was.

// Widths and steps for a wide view of 1..9000 and a close one, each of which has to read back.
const view_sizes: List<(Int, Int)> = [(2, 4500), (900, 10)]

test "a read's failure can be caught right at the view, even if it's a view's own kind of error" (
  problem: ViewError,
) {
  pyramid = pyramid_of(zeros(0, 9000))
  for (width, step) in view_sizes {
    var caught = List<ViewError>()
    _ = pyramid.columns(1, 9000, width, (_, _) => fail problem) catch e { caught.push(e) }
    _ = pyramid.columns_by_step(1, 9000, step, (_, _) => fail problem) catch e { caught.push(e) }
    expect caught == [problem, problem]
  }
}

// A read can fail with its own error, or pass on any of the package's.
type ReadProblem = own(Int) | view(ViewError) | bad_count(Int) | too_many_missing(Int)

fn failing_read(problem: ReadProblem) -> List<i16> {
  match problem {
    :own(number) => fail LostRead { number }
    :view(error) => fail error
    :bad_count(count) => fail BadCount { count }
    :too_many_missing(count) => fail TooManyMissing { count }
  }
}

test "a read that can fail in many ways has each caught as it was" (problem: ReadProblem) {
  pyramid = pyramid_of(zeros(0, 9000))
  (width, step) = each(view_sizes)
  is_by_step = each(false, true)
  _ = (if is_by_step {
    pyramid.columns_by_step(1, 9000, step, (_, _) => failing_read(problem))
  } else {
    pyramid.columns(1, 9000, width, (_, _) => failing_read(problem))
  }) catch e {
    expect problem == match e {
      LostRead(lost) => ReadProblem.own(lost.number)
      ViewError(error) => ReadProblem.view(error)
      BadCount(bad) => ReadProblem.bad_count(bad.count)
      TooManyMissing(bad) => ReadProblem.too_many_missing(bad.count)
    }

    return
  }

  panic("the view didn't fail")
}
