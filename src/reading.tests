// The seconds that a file of 1 GB still needs, after these offsets a second apart.
fn left_after(offsets: [Size]) -> List<F64> {
  var reading = Reading.new(1_000_000_000, 0.0, Place { pass: 1, offset: offsets[0] })
  for second in 1..offsets.size {
    offset = offsets[second]
    look = Look { lowest: offset, furthest: offset, has_arrived: offset < offsets[second - 1] }
    reading.observe(
      Interval { from: F64(second - 1), to: F64(second) },
      Place { pass: 1, offset },
      look,
    )
  }

  reading.unread(F64(offsets.size - 1)).map(unread => unread.left.float_seconds().round())
}

fn megabytes(counts: [Size]) -> List<Size> { counts.map(count => count * 1_000_000) }

test "a wait before reading begins isn't part of a file's pace" {
  expect left_after(megabytes([0, 0, 0, 0, 10])) == [99.0]
  expect left_after(megabytes([0, 2, 2, 2, 2, 10, 20, 30, 40])) == [96.0]
}

test "a file that's read in bursts has their average pace" {
  expect left_after(megabytes([0, 100, 100, 100, 100, 200, 200])) == [31.0]
}

test "a file that slows down soon has its new pace" {
  expect left_after(megabytes([0, 200, 400, 410, 420, 430, 440])) == [56.0]
}

test "a file whose header is picked through, or that's just held open, isn't being read" {
  expect left_after([0, 100, 200, 4096, 8192]).is_empty()
  expect left_after(megabytes([0, 5] + List.filled(70, 10))).is_empty()
}

test "a file whose offsets jump about has no pace" {
  expect left_after(megabytes([0, 700, 300, 900, 200, 800, 400, 500])).is_empty()
}
