// Estimates the seconds that are left, for each mix of what's uncertain: the size of the job, the
// work that's done and the pace. A range has to cover them all.
//
// There are three ways, and `for_guide` chooses among them:
// - `by_pace` is for any guide. It takes every part of a run to grow with the input.
// - `by_reading_and_closing` adds to that for an earlier run that read steadily, since its time
//   after the last read may not grow.
// - `by_length` adds to it for an earlier run that paused, whose pace says little.
import ./precedent { Precedent }
import ./progress { Progress, Span }
import ./runs { Shape, slices }
import ./timeline { Stretch }

// A way that a run may go: evenly through the passes that the user gave, or as an earlier one did.
pub type Guide = told(Shape) | earlier(Precedent)

pub fn Guide.shape(self) -> read Shape {
  match self {
    :told(shape) => shape
    :earlier(precedent) => precedent.shape
  }
}

pub fn all(progress: Progress, guides: [Guide]) -> List<F64> {
  guides.flat_map(guide => for_guide(progress, guide))
}

fn for_guide(progress: Progress, guide: Guide) -> List<F64> {
  seconds = by_pace(progress, guide.shape())
  :earlier(earlier) = guide else return seconds
  has_pauses = earlier.shape.pause_share() > 0.0
  seconds + folder_sizes(progress, earlier.shape).flat_map(folder_bytes => {
    if has_pauses {
      by_length(progress, earlier, folder_bytes)
    } else {
      by_reading_and_closing(progress, earlier, folder_bytes)
    }
  })
}

// The sizes that the job may have.
fn folder_sizes(progress: Progress, shape: Shape) -> List<F64> {
  scope = progress.scope
  largest = if progress.may_read_others() { scope.bytes + scope.other_bytes } else { scope.bytes }
  [scope.bytes, largest] + sizes_in_doubt(progress, shape)
}

// The other sizes that an average pass may have. Other kinds may be read in each pass or only once.
fn sizes_in_doubt(progress: Progress, shape: Shape) -> List<F64> {
  doubt = progress.doubt else return []
  (doubt.other_bytes + doubt.other_bytes.map(bytes => bytes / shape.folders_read))
    .map(bytes => doubt.opened_bytes + bytes)
    .filter(size => shape.folders_read * size >= progress.done.low)
}

pub fn by_pace(progress: Progress, shape: Shape) -> List<F64> {
  // For passes of equal speed, any pace gives an estimate.
  claim every pace in progress.over_pass {
    if shape.times == [0.0, 1.0]
        and is_pace_in(shape.folders_read * progress.scope.bytes, progress.done.low, pace) {
      not result.is_empty()
    }
  }

  // An even shape knows nothing of how passes differ, so only this pass's pace is a guide.
  paces = if shape.is_even() { progress.over_pass } else { progress.over_watch }

  // Silence counts against the pace, until all is read. Then it uses up the closing work.
  closing_spent = if progress.has_read_all(shape.folders_read) {
    progress.quiet_seconds
  } else {
    0.0
  }

  // A pace that spans only a few of a shape's pauses is far out, unless they line up exactly. Once
  // such a run's reading is over, only its length is a guide.
  min_share = if shape.is_even() { 0.0 } else { 10.0 * shape.pause_share() }
  if min_share > 0.0 and progress.may_have_read_all(shape.folders_read) { return [] }

  var seconds = List<F64>()
  for index, folder_bytes in folder_sizes(progress, shape) {
    invariant every pace in progress.over_pass {
      if index > 0
          and shape.times == [0.0, 1.0]
          and is_pace_in(shape.folders_read * progress.scope.bytes, progress.done.low, pace) {
        not seconds.is_empty()
      }
    }

    work = shape.folders_read * folder_bytes
    seconds += at_paces(shape, work, progress.done, paces, closing_spent, min_share)
  }

  seconds
}

// For a job of another size than the earlier run's, the reading and the closing are timed apart.
// It gives nothing where the difference hardly matters.
fn by_reading_and_closing(progress: Progress, earlier: Precedent, folder_bytes: F64) -> List<F64> {
  reading = earlier.shape.reading_alone() else return []
  work = reading.folders_read * folder_bytes
  is_closing = progress.may_have_read_all(reading.folders_read)
  closing_spent = if is_closing { progress.quiet_seconds } else { 0.0 }
  earlier.closings(folder_bytes).flat_map(whole_closing => {
    at_paces(reading, work, progress.done, progress.over_watch, closing_spent, min_share: 0.0)
      .map(left => left + whole_closing)
  })
}

// What `at_pace` gives for each pace, from the least and the most that's done.
fn at_paces(
  shape: Shape,
  work: F64,
  done: Span,
  paces: [Stretch],
  closing_spent: F64,
  min_share: F64,
) -> List<F64> {
  claim every pace in paces {
    if shape.times == [0.0, 1.0] and min_share == 0.0 and is_pace_in(work, done.low, pace) {
      not result.is_empty()
    }
  }

  var seconds = List<F64>()
  for bytes in [done.low, done.high] {
    for pace in paces {
      if at_pace(shape, work, bytes, pace, closing_spent, min_share) is some(left) {
        seconds.push(left)
      }
    }
  }

  seconds
}

// Whether the pace was measured over a millionth of the work or more, out of what's done so far.
spec fn is_pace_in(work: F64, done: F64, pace: Stretch) -> Bool {
  1.0 <= work <= 1e20 and 0.0 <= done <= work and work * 1e-6 <= pace.bytes <= done
}

// A share of a run has taken `pace.seconds`, and the rest should take its share too. The last
// `closing_spent` of those seconds came after its reading, and so count toward the rest.
fn at_pace(
  shape: Shape,
  work: F64,
  done: F64,
  pace: Stretch,
  closing_spent: F64,
  min_share: F64,
) -> F64? {
  claim if shape.times == [0.0, 1.0] and min_share == 0.0 and is_pace_in(work, done, pace) {
    result is not none
  }

  reached = shape.time_at(done / work)
  share = reached - shape.time_at((min(done, work) - pace.bytes) / work)
  if share > min_share {
    (pace.seconds - closing_spent) / share * (1.0 - reached) - closing_spent
  } else {
    none
  }
}

// Reading says little about the time of a converter that loads and then computes. So this scales
// the earlier run to the job, with each of its ends growing or not.
fn by_length(progress: Progress, earlier: Precedent, folder_bytes: F64) -> List<F64> {
  run = earlier.run
  ratio = folder_bytes / run.input_bytes
  var seconds = left_of_length(earlier, progress, folder_bytes, ratio * run.seconds)

  growths = run.growths(folder_bytes)
  for start in growths {
    for end in growths {
      (shape, stretch) = earlier.shape.stretched(start, ratio, end) else continue
      stretched = Precedent { run, shape }
      seconds += left_of_length(stretched, progress, folder_bytes, stretch * run.seconds)
    }
  }

  seconds
}

// This run is taken to be as long as `expected`, unless it's ahead or behind by more than a pause.
fn left_of_length(
  earlier: Precedent,
  progress: Progress,
  folder_bytes: F64,
  expected: F64,
) -> List<F64> {
  pause = earlier.shape.pause_share()
  (before, after) = earlier.times_near(progress, folder_bytes, 1.0 / F64(slices))
  silent = progress.quiet_seconds + progress.undecided_seconds
  read_until = progress.age - silent

  // The silence after the last read may be longer than any pause.
  elapsed = if after < earlier.shape.time_at(1.0) { progress.age } else { read_until }
  var length = max(expected, elapsed / min(after + pause, 1.0))
  if before > pause { length = min(length, progress.age / (before - pause)) }

  // The reading that's left has to fit in that time too.
  by_reading = min(max(length - read_until, length * (1.0 - after)), length * (1.0 - before))
  var seconds: List<F64> = [length - progress.age, by_reading - silent]

  // Work that was only roughly counted can't show for sure that this run is ahead or behind.
  if not earlier.shape.is_counted { seconds.push(expected - progress.age) }

  // As a silence begins, the two runs are at the same point, so their times can be compared. That
  // takes a whole pause to go by, and no other that's close.
  (_, reached) = earlier.times_near(progress, folder_bytes, 0.0)
  if progress.quiet_seconds > 0.0 and before > pause and reached - before < pause / 4.0 {
    seconds.push(read_until / before - progress.age)
  }

  seconds
}
