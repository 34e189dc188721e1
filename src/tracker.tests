fn three_files() -> Tracker {
  Tracker.new(["a.raw", "b.raw", "c.txt"].map(name => Input { name, size: 1000 }))
}

// Has one descriptor read a file from `from` to `to`, 50 bytes to a sample.
fn Tracker.read(edit self, file: Str, from: Size = 0, to: Size = 950, fd: Int = 3) {
  for offset in from..=to by 50 { @observe([Handle { fd, file, offset }]) }
}

test "a descriptor that's reused for another file is not a rewind" {
  var tracker = three_files()
  tracker.read("a.raw")
  tracker.read("b.raw", to: 500)
  expect tracker.sweep("a.raw").pass == 1 and tracker.sweep("b.raw").pass == 1
  expect tracker.current == "b.raw"
  expect tracker.bytes_done == 1500.0
}

test "a file that's read again is in a new pass, under any descriptor" {
  var tracker = three_files()
  tracker.read("a.raw")
  if each(false, true) { tracker.observe([]) }
  tracker.read("a.raw", to: 300, fd: each(3, 4))
  expect tracker.sweep("a.raw").pass == 2
  expect tracker.bytes_done == 1300.0
}

test "a second descriptor that looks at the header is not a pass" {
  var tracker = three_files()
  for offset in 0..=900 by 50 {
    peek = Handle { fd: 4, file: "a.raw", offset: offset % 150 / 10 }
    tracker.observe([Handle { fd: 3, file: "a.raw", offset }, peek])
  }

  expect tracker.bytes_done == 900.0
}

test "workers that inherit one descriptor count once, though they're sampled in turn" {
  var tracker = three_files()
  for offset in 0..=1050 by 50 {
    tracker.observe([1, 2, 3].map(pid => Handle {
      pid,
      fd: 3,
      file: "a.raw",
      offset: offset + pid,
    }))
  }

  expect tracker.bytes_done == 1000.0
}

test "workers on different files add up" {
  var tracker = three_files()
  for offset in 0..=400 by 50 {
    tracker.observe([
      Handle { pid: 1, fd: 3, file: "a.raw", offset },
      Handle { pid: 2, fd: 3, file: "b.raw", offset: offset / 2 },
    ])
  }

  expect tracker.bytes_done == 600.0
  expect tracker.open_files() == ["a.raw", "b.raw"]
}

test "workers that split a file make one pass each time, even if one lags" {
  var tracker = three_files()
  for pass in 1..=2 {
    for done in 0..=500 by 10 {
      tracker.observe([
        Handle { pid: 1, fd: 3, file: "a.raw", offset: done },
        Handle { pid: 2, fd: 3, file: "a.raw", offset: min(500 + 2 * done, 1000) },
      ])
    }

    expect tracker.sweep("a.raw").pass == pass
  }
}

test "one file's retry doesn't change the usual pass" {
  var tracker = three_files()
  for file in ["a.raw", "b.raw", "b.raw", "c.txt"] { tracker.read(file) }
  expect tracker.usual_pass() == 1
  tracker.read("a.raw")
  expect tracker.usual_pass() == 2
}

test "the scope is the kinds of file that are opened" {
  var tracker = three_files()
  expect tracker.scope([]).bytes == 3000.0
  tracker.read("a.raw")
  expect tracker.scope([])
    == Scope { bytes: 2000.0, files: 2, other_bytes: 1000.0, has_new_kind: true }
  expect tracker.scope(["txt"]).other_bytes == 0.0
  expect ["a.RAW", "a.001", "v1.x/a", "a"].map(name => kind_of(name)) == ["raw", "", "", ""]
}

test "offsets that show nothing are recognized" {
  var tracker = three_files()
  expect tracker.clarity() == :nothing_opened
  for _ in 0..9 {
    tracker.observe([Handle { fd: 3, file: "a.raw", offset: 0 }])
  }

  expect tracker.clarity() == :motionless

  tracker = three_files()
  for file in ["b.raw", "c.txt"] { tracker.read(file, from: 50, to: 100) }
  expect tracker.clarity() == :fleeting
  tracker.read("a.raw")
  expect tracker.clarity() == :clear
  for step in 0..40 {
    tracker.observe([Handle { fd: 3, file: "a.raw", offset: step * 618 % 1000 }])
  }

  expect tracker.clarity() == :erratic
}

test "files that are each seen once are fleeting, though no offset was seen to move" {
  var tracker = three_files()
  for file in ["a.raw", "b.raw", "c.txt"] { tracker.read(file, from: 500, to: 500) }
  expect tracker.clarity() == :fleeting
}

table Recording | file: Str {
  first         | "a.raw"
  second        | "b.raw"
  third         | "c.txt"
}

type Descriptor = Int where 3 <= it <= 4

test "a file's pass is how often it was read, however descriptors are reused" (
  visits: [(Recording, Descriptor)],
) {
  var tracker = three_files()
  for (recording, fd) in visits { tracker.read(recording.file, fd: fd) }
  tracker.observe([])

  expect tracker.bytes_done == F64(1000 * visits.size)
  for recording in Recording.all {
    expect tracker.sweep(recording.file).pass == max(visits.count(visit => visit.0 == recording), 1)
  }
}

test "an index that is read from the header all along hides no pass" {
  var tracker = three_files()
  for offset in 0..2000 by 50 {
    index = Handle { fd: 4, file: "a.raw", offset: offset % 1000 / 50 }
    tracker.observe([Handle { fd: 3, file: "a.raw", offset: offset % 1000 }, index])
  }

  expect tracker.sweep("a.raw").pass == 2
}

type InHeader = Int where 0 <= it <= 62
type Passes = Int where 1 <= it <= 3

test "whatever another descriptor does in the header, a file's pass is how often it was read" (
  peeks: [InHeader; 20],
  passes: Passes,
) {
  var tracker = three_files()
  for pass in 1..=passes {
    for step, offset in peeks {
      peek = Handle { fd: 4, file: "a.raw", offset }
      tracker.observe([Handle { fd: 3, file: "a.raw", offset: 25 + 50 * step }, peek])
    }

    expect tracker.sweep("a.raw").pass == pass
  }
}
