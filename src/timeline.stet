// Remembers when a count of bytes grew, in the same memory however long the watch lasts.

const max_marks = 2048

// A pace isn't measured over less than this.
pub const min_pace_seconds = 2.0
const min_pace_advances = 4

data Mark { at: F64, bytes: F64 }

// So many bytes took so long.
pub data Stretch { bytes: F64, seconds: F64 }

pub type Timeline {
  marks: List<Mark>,  // the last time before any growth, and then every `spacing`th advance
  latest: Mark,
  spacing: Int = 1,
  pub readonly advances: Int = 0,
  longest_gap: F64 = 0.0,  // the longest time between two advances
}

pub fn Timeline.new(at: F64, bytes: F64) -> Timeline {
  Timeline { marks: [Mark { at, bytes }], latest: Mark { at, bytes } }
}

pub spec fn Timeline.highest(self) -> F64 { @latest.bytes }

// A count that falls is ignored until it passes its highest value again.
pub fn Timeline.record(edit self, at: F64, bytes: F64) {
  claim not (@highest() < (old self).highest()) and not (@highest() < bytes)

  if bytes <= @latest.bytes {
    if @advances == 0 { self = Timeline.new(at, @latest.bytes) }
    return
  }

  @longest_gap = max(@longest_gap, at - @latest.at)
  @latest = Mark { at, bytes }
  @advances += 1
  if @advances % @spacing == 0 { @marks.push(@latest) }
  if @marks.size > max_marks {
    @marks = List.filled_by(@marks.size.ceil_div(2), index => @marks[2 * index])
    @spacing *= 2
  }
}

// Corrects a count that turns out to have been too high all along.
pub fn Timeline.shrink_to(edit self, bytes: F64) {
  if bytes >= @latest.bytes { return }
  for edit mark in @marks { mark.bytes = min(mark.bytes / @latest.bytes, 1.0) * bytes }
  @latest.bytes = bytes
}

pub fn Timeline.initial(self) -> F64 { @marks[0].bytes }
pub fn Timeline.gained(self) -> F64 { @latest.bytes - @initial() }
pub fn Timeline.last_advance(self) -> F64 { @latest.at }

// The stretch up to `now` that covers at least the last `bytes` and the last `seconds`, or else all
// the growth so far. It ends no sooner than the last advance.
pub fn Timeline.stretch(self, now: F64, bytes: F64, seconds: F64) -> Stretch {
  far_enough = @marks.partition_point(mark => {
    @latest.bytes - mark.bytes >= bytes and now - mark.at >= seconds
  })

  from = @marks[max(far_enough - 1, 0)]
  Stretch { bytes: @latest.bytes - from.bytes, seconds: max(now, @latest.at) - from.at }
}

// The seconds in which it would usually advance several times.
pub fn Timeline.several_advances(self) -> F64 { max(min_pace_seconds, 3.0 * @longest_gap) }

pub fn Timeline.has_pace(self, now: F64) -> Bool {
  @advances >= min_pace_advances and now - @time_at(0.0) >= min_pace_seconds
}

// The time that the last `bytes` took, and the last quarter of them. Each stretch spans several
// advances, since some converters read in bursts.
pub fn Timeline.paces(self, until: F64, bytes: F64) -> List<Stretch> {
  [bytes, bytes / 4.0].map(part => @stretch(until, part, @several_advances()))
}

// When the count reached this share of its growth.
pub fn Timeline.time_at(self, share: F64) -> F64 {
  bytes = @initial() + share * @gained()
  next = @marks.partition_point(mark => mark.bytes <= bytes)
  before = @marks[max(next - 1, 0)]
  after = @marks.get(next) else @latest
  if after.bytes <= before.bytes { return before.at }
  before.at + (after.at - before.at) * (bytes - before.bytes) / (after.bytes - before.bytes)
}

test "waiting for the first byte isn't part of the pace, but a later pause is" {
  var timeline = Timeline.new(0.0, 0.0)
  for second in 1..=40 {
    timeline.record(F64(second), F64(10 * (second - 10).clamp(0, 20)))
  }

  expect timeline.stretch(40.0, 1e9, 0.0) == Stretch { bytes: 200.0, seconds: 30.0 }
  expect timeline.stretch(40.0, 50.0, 0.0) == Stretch { bytes: 50.0, seconds: 15.0 }
  expect timeline.stretch(40.0, 50.0, 20.0) == Stretch { bytes: 100.0, seconds: 20.0 }
  expect [0.0, 0.125, 1.0].map(share => timeline.time_at(share)) == [10.0, 12.5, 30.0]
}

test "a long watch keeps few marks, evenly spread" {
  var timeline = Timeline.new(0.0, 0.0)
  for second in 1..=100_000 { timeline.record(F64(second), F64(second)) }
  expect timeline.marks.size <= max_marks
  expect (timeline.time_at(0.01) - 1000.0).abs() < 0.01
  expect 500.0 <= timeline.stretch(100_000.0, 500.0, 0.0).bytes <= 600.0
}
