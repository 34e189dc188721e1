// What a completed run teaches about its converter.
import json { Json }
import ./doubt
import ./gauge { Gauge }
import ./progress { Progress }
import ./samples { Ending, Seconds }

// This divides evenly among one to six passes.
pub const slices = 60

// A run that showed no progress has to last this long to be remembered.
const min_unseen_seconds = 10.0

// Even a steady run has a sample or two at each end with no reading.
const steady_end_seconds = 2.5

pub type Passes = Int where it >= 1
type Positive = F64 where 0.0 < it <= 1e30
type Share = F64 where 0.0 <= it <= 1.0
type Times = List<Share> where it.size >= 2

// How a run's time was spread over its work. Passes often differ in speed, and a converter may
// spend a long time writing after its last read.
pub data Shape {
  passes: Passes,
  folders_read: Positive,  // the work, as a multiple of the input's size
  times: Times,  // the share of the run's time that had passed at each equal slice of the work
  is_counted: Bool,  // whether offsets showed all of a run that succeeded
  pause: Share? = none,  // its longest silence between reads, or 0 if it was steady
}

// A run has no shape if only its length was learned. Its input leaves out files that it skipped.
pub data Run {
  seconds: Seconds,
  input_bytes: Positive,
  kinds: List<Text>,
  shape: Shape? = none,
  idle_seconds: Seconds? = none,  // if it has none: before an input was first open, and after
}

pub Run is Json

// One run can't show whether time before its first read or after its last grows with the input.
// Returns the factors that it may grow by in a job of this size, or none if that hardly matters.
pub fn Run.growths(self, folder_bytes: F64) -> List<F64> {
  (ends, ratio) = (@end_seconds(), folder_bytes / @input_bytes)
  is_steady = ends < min(steady_end_seconds, @seconds / 20.0)
  if is_steady or ends * (ratio - 1.0).abs() < 0.5 { [] } else { [1.0, ratio] }
}

fn Run.end_seconds(self) -> F64 {
  shape = @shape else return @idle_seconds else 0.0
  @seconds * (shape.time_at(0.0) + 1.0 - shape.time_at(1.0))
}

// The lengths that a job of this size may have.
pub fn Run.lengths(self, folder_bytes: F64) -> List<F64> {
  in_proportion = @seconds / @input_bytes * folder_bytes
  if @growths(folder_bytes).is_empty() { return [in_proportion] }
  [in_proportion, in_proportion - @end_seconds() * (folder_bytes / @input_bytes - 1.0)]
}

// Passes of equal speed, with nothing before or after them.
pub fn Shape.even(passes: Passes) -> Shape {
  claim result.passes == passes

  Shape { passes, folders_read: F64(passes), times: [0.0, 1.0], is_counted: false }
}

pub fn Shape.is_even(self) -> Bool { @times.size == 2 }

// The share of the run's time that has passed when this share of its work is done.
pub fn Shape.time_at(self, work: F64) -> F64 {
  last = @times.size - 1
  position = work.clamp(0.0, 1.0) * F64(last)
  slice = position.floor().to_int_clamped(0, last - 1)
  @times[slice] + (@times[slice + 1] - @times[slice]) * (position - F64(slice))
}

// Just its reading, at a steady pace in each pass. Any finer detail belongs to one input.
pub fn Shape.reading_alone(self) -> Shape? {
  (first, last) = (@time_at(0.0), @time_at(1.0))
  parts = min(@passes, slices)
  var times = List<Share>()
  for part in 0..=parts {
    times.push(try Share.of((@time_at(F64(part) / F64(parts)) - first) / (last - first)))
  }

  Shape { ..self, times, pause: 0.0 }
}

// The shape if its time before the first read, its reading and its time after the last grew by
// these factors, and the factor that the whole would grow by.
pub fn Shape.stretched(self, start: F64, reading: F64, end: F64) -> (Shape, F64)? {
  (first, last) = (@time_at(0.0), @time_at(1.0))
  whole = start * first + reading * (last - first) + end * (1.0 - last)
  var times = List<Share>()
  for time in @times {
    times.push(try Share.of((start * first + reading * (time - first)) / whole))
  }

  (Shape { ..self, times, pause: Share.of(reading * @pause_share() / whole) }, whole)
}

// The share of a run's time that one silence between its reads may take.
pub fn Shape.pause_share(self) -> F64 { @pause else @pause_in_times() }

// Older histories have no pauses. One shows as a few slow slices, which took ten times as long as
// those on either side.
fn Shape.pause_in_times(self) -> F64 {
  lengths = List.filled_by(@times.size - 1, slice => @times[slice + 1] - @times[slice])
  var longest = 0.0
  for from in 1..lengths.size {
    for to in from + 1..min(from + slices / 5 + 1, lengths.size) {
      beside = max(lengths[from - 1], lengths[to])
      pause = @times[to] - @times[from]
      is_slow = lengths[from..to].all(length => length > 2.0 * beside)
      if is_slow and pause > 10.0 * beside * F64(to - from) { longest = max(longest, pause) }
    }
  }

  longest
}

// Returns what to remember of a run, if anything.
pub fn learn(gauge: Gauge, ending: Ending) -> Run? {
  claim if ending is :failed | :still_running { result is none }

  // A number of passes that depends on what was read before an attach is never remembered.
  claim if doubt.ends_in_doubt(gauge) { result is none }

  // Any other run that succeeded, and was seen to read half of its input or more, teaches its
  // passes.
  claim if ending is :succeeded
      and (not gauge.is_attached() or not doubt.ends_in_doubt(gauge))
      and is_whole(gauge, gauge.tracker.scope([]).bytes)
      and gauge.progress([]) is some(progress) {
    if progress.done.low / progress.scope.bytes >= 0.5
        and progress.done.high / progress.scope.bytes >= 0.5
        and 2.0 * gauge.bytes_reached(progress) >= progress.scope.bytes {
      result is some(run) and run.shape is some(shape) and shape.passes == progress.folder_passes
    }
  }

  // One that showed no progress teaches its length, if it lasted and had an input open.
  claim if ending is :succeeded
      and is_whole(gauge, gauge.tracker.scope([]).bytes)
      and gauge.progress([]) is none {
    if gauge.age() >= 10.0 and gauge.tracker.current is not none {
      result is some(run) and run.seconds == gauge.age() and run.shape is none
    }
  }

  if gauge.has_lapsed() or doubt.ends_in_doubt(gauge) { return none }
  match ending {
    :succeeded => learn_from_success(gauge)
    :ended => learn_from_end(gauge)
    :failed | :still_running => none
  }
}

// Whether the watcher kept looking, at a run of under 300 years over an input that has a size.
spec fn is_whole(gauge: Gauge, input_bytes: F64) -> Bool {
  not gauge.has_lapsed() and 0.0 <= gauge.age() <= 1e10 and 0.0 < input_bytes <= 1e30
}

fn learn_from_success(gauge: Gauge) -> Run? {
  progress = gauge.progress([]) else {
    // It may only have shown its help, or found nothing to do.
    is_trivial = gauge.tracker.clarity() is :nothing_opened or gauge.age() < min_unseen_seconds
    return if is_trivial { none } else { run_of(gauge, gauge.tracker.scope([]).bytes, none) }
  }

  // A trial on a few of the files says nothing about a whole run.
  done = if progress.basis is :offsets { progress.done.low } else { progress.done.high }
  reached = gauge.bytes_reached(progress)
  if done / progress.scope.bytes < 0.5 or 2.0 * reached < progress.scope.bytes { return none }
  pause = pause_of(gauge, progress)
  if gauge.is_attached() {
    return run_of(gauge, reached, Shape { ..Shape.even(progress.folder_passes), pause })
  }

  times = List.filled_by(slices + 1, slice => {
    share = gauge.time_at(progress.basis, F64(slice) / F64(slices)) / gauge.now
    Share.of((share * 1e6).round() / 1e6) else panic("work is done during the watch")
  })

  is_counted = progress.basis is :offsets and not progress.has_skims
  shape = Shape {
    passes: progress.folder_passes,
    folders_read: done / reached,
    times,
    is_counted,
    pause,
  }

  run_of(gauge, reached, shape)
}

// Without an exit status, a run has to look complete.
fn learn_from_end(gauge: Gauge) -> Run? {
  progress = try gauge.progress([])
  if not ends_a_pass(progress) { return none }

  tracker = gauge.tracker
  is_mid_file = tracker.open_files().any(name => {
    sweep = tracker.sweep(name)
    sweep.is_past_header() and not sweep.is_near_end()
  })

  if progress.basis is :offsets and is_mid_file { return none }
  shape = Shape { ..Shape.even(progress.least_passes), pause: pause_of(gauge, progress) }
  run_of(gauge, progress.scope.bytes, shape)
}

// A run that took no time has none.
fn pause_of(gauge: Gauge, progress: Progress) -> Share? {
  Share.of((gauge.pause_seconds(progress.basis) / gauge.age() * 1e6).round() / 1e6)
}

// Whether the work done could be a whole number of passes, and no other.
fn ends_a_pass(progress: Progress) -> Bool {
  passes = F64(progress.least_passes)
  low = progress.done.low / progress.scope.bytes
  high = progress.done.high / progress.scope.bytes
  passes - 0.5 < low <= passes + 0.02 and passes - 0.02 <= high < passes + 0.5
}

fn run_of(gauge: Gauge, input_bytes: F64, take shape: Shape?) -> Run? {
  Run {
    seconds: try Seconds.of(gauge.age()),
    input_bytes: try Positive.of(input_bytes),
    kinds: gauge.tracker.opened_kinds(),
    idle_seconds: if shape is none and gauge.idle_seconds() > 0.0 {
      Seconds.of(gauge.idle_seconds())
    } else {
      none
    },
    shape,
  }
}
