// Turns progress, and what earlier runs taught, into a range of finishing times.
import ./gauge { Gauge }
import ./precedent { Precedent, may_have_read_all }
import ./progress { Progress, Span, nearly_all }
import ./reading { Unread }
import ./runs { Passes, Run, Shape }
import ./timeline { Stretch }

// A longer wait, of over 31 years, isn't stated.
const max_seconds = 1e9

// What's known of the converter beforehand. `told` is a number of passes that the user gave.
pub data Knowledge { told: Passes? = none, runs: List<Run> = [] }

// The time that's left.
pub data Wait { shortest: Duration, longest: Duration } where 0s <= shortest <= longest

pub type Forecast =
  | finish(Wait)
  | finish_by_size(Wait)  // from the length of earlier runs alone
  | pass_end(Wait, another_pass: Duration)  // the number of passes is unknown
  | between_passes  // the same, and this pass has been read
  | closing  // it has read all that was expected, and is taking longer to end than before
  | overdue  // it shows nothing, and has outlasted earlier runs
  | stalled
  | unknown

// Whether it leaves time for this much more reading.
spec fn Forecast.allows(self, time: Duration) -> Bool {
  match self {
    :finish(wait) | :finish_by_size(wait) | :pass_end(wait, _) => wait.longest >= time
    :between_passes | :closing | :overdue => time <= 0s
    :stalled | :unknown => true
  }
}

pub fn Knowledge.kinds(self) -> List<Text> { @runs.flat_map(run => copy run.kinds) }

// The ways that this run may go, given that it makes at least `least_passes`.
pub fn Knowledge.shapes(self, least_passes: Int) -> List<Shape> {
  claim every shape in result { shape.passes >= least_passes and @vouches_for(shape.passes) }
  claim every passes: Int {
    if passes >= least_passes and @vouches_for(passes) { not result.is_empty() }
  }

  var shapes = List<Shape>()
  for run in @runs {
    shape = run.shape else continue
    if shape.passes >= least_passes and shape.passes == (@told else shape.passes) {
      shapes.push(shape)
    }
  }

  if shapes.any(shape => shape.is_counted) { return shapes.filter(shape => shape.is_counted) }
  if shapes.is_empty() and @told is some(passes) and passes >= least_passes {
    return [Shape.even(passes)]
  }

  shapes
}

// The earlier runs that had these shapes.
fn Knowledge.precedents(self, shapes: [Shape]) -> List<Precedent> {
  @runs.filter_map(run => {
    shape = try run.shape
    if shapes.has(shape) { Precedent { run, shape } } else { none }
  })
}

// Whether the user gave this number of passes, or else an earlier run made it.
spec fn Knowledge.vouches_for(self, passes: Int) -> Bool {
  if @told is some(told) { return told == passes }
  any run in @runs { run.shape is some(shape) and shape.passes == passes }
}

pub fn forecast(gauge: Gauge, progress: Progress?, known: Knowledge) -> Forecast {
  // A finishing time rests on a number of passes that was given or seen before, and that this run
  // hasn't already exceeded.
  claim if result is :finish(_) {
    progress is some(seen)
      and any passes: Int { passes >= seen.least_passes and known.vouches_for(passes) }
  }

  // With nothing to go on, there's no finishing time of any kind.
  claim if known.told is none and known.runs.is_empty() {
    result is not :finish(_) | :finish_by_size(_)
  }

  // With a number of passes that still fits, and a pace to go by, there is a finishing time.
  claim every passes: Int {
    if progress is some(seen) and passes >= seen.least_passes and known.vouches_for(passes) {
      fitting = known.shapes(seen.least_passes)
      left = all_estimates(seen, fitting, known.precedents(fitting))
      if not seen.is_stalled
          and is_enough(seen, left, slowest_file(gauge.unread(), seen, fitting)) {
        result is :finish(_)
      }
    }
  }

  // No range ends before a file that's being read can, at the pace that was measured for it. Nor
  // is reading said to be over.
  claim every file in gauge.unread() {
    if not file.is_in_doubt { result.allows(file.left) }
  }

  seen = progress else return by_size(gauge, known)
  shapes = known.shapes(seen.least_passes)
  if shapes.is_empty() { return until_pass_ends(seen, gauge.unread()) }

  until_finish(seen, gauge.unread(), shapes, known.precedents(shapes))
}

// Whether progress has been watched for a second, and at that pace the seconds that are `left` come
// to one or more. No figure may be over three years.
spec fn is_enough(progress: Progress, left: [F64], for_files: Duration) -> Bool {
  progress.advances >= 1
    and progress.over_watch.first() is some(watched)
    and 1.0 <= watched.seconds <= 1e8
    and 0.0 <= progress.undecided_seconds <= 1e8
    and (any seconds in left { seconds >= 1.0 })
    and (every seconds in left { -1e8 <= seconds <= 1e8 })
    and 0s <= for_files <= 100_000_000s
}

fn until_finish(
  progress: Progress,
  unread: [Unread],
  shapes: [Shape],
  precedents: [Precedent],
) -> Forecast {
  claim if not progress.is_stalled
      and is_enough(
        progress,
        all_estimates(progress, shapes, precedents),
        slowest_file(unread, progress, shapes),
      ) {
    result is :finish(_)
  }

  if progress.is_stalled
      and not shapes.any(shape => has_read_all(progress, shape))
      and not precedents.any(earlier => earlier.explains_silence(progress)) {
    return :stalled
  }

  for_files = slowest_file(unread, progress, shapes)
  wait =
    range_of(all_estimates(progress, shapes, precedents), for_files, progress) else return :unknown
  if wait.longest == 0s { :closing } else { :finish(wait) }
}

fn all_estimates(progress: Progress, shapes: [Shape], precedents: [Precedent]) -> List<F64> {
  shapes.flat_map(shape => estimates(progress, shape)) + precedents.flat_map(earlier => {
    folder_sizes(progress, earlier.shape).flat_map(bytes => {
      if earlier.shape.pause_share() > 0.0 {
        earlier.estimates_with_pauses(progress, bytes)
      } else {
        estimates_for_size(progress, earlier, bytes)
      }
    })
  })
}

// For a job of another size than the earlier run's, the reading and the closing are timed apart.
fn estimates_for_size(progress: Progress, earlier: Precedent, folder_bytes: F64) -> List<F64> {
  reading = earlier.shape.reading_alone() else return []
  work = reading.folders_read * folder_bytes
  spent = if may_have_read_all(progress, reading) { progress.quiet_seconds } else { 0.0 }

  var seconds = List<F64>()
  for closing in earlier.closings(folder_bytes) {
    for done in [progress.done.low, progress.done.high] {
      for pace in progress.over_watch {
        left = estimate(reading, work, done, pace, spent, min_share: 0.0) else continue
        seconds.push(left + closing)
      }
    }
  }

  seconds
}

fn slowest_file(unread: [Unread], progress: Progress, shapes: [Shape]) -> Duration {
  longest_of(shapes.map(shape => time_for_files(unread, progress, shape)))
}

fn until_pass_ends(progress: Progress, unread: [Unread]) -> Forecast {
  claim result is not :finish(_) | :finish_by_size(_)

  shape = Shape.even(max(progress.passes_begun(), 1))
  for_files = time_for_files(unread, progress, shape)
  if has_read_all(progress, shape) and progress.quiet_seconds > 0.0 and for_files == 0s {
    return :between_passes
  }

  if progress.is_stalled { return :stalled }

  wait = range_of(estimates(progress, shape), for_files, progress) else return :unknown
  pace = progress.over_pass.first() else return :unknown
  another_pass = Duration.from_float_seconds(progress.scope.bytes * pace.seconds / pace.bytes)
    else return :unknown
  if wait.longest == 0s { :between_passes } else { :pass_end(wait, another_pass) }
}

fn has_read_all(progress: Progress, shape: Shape) -> Bool {
  progress.done.middle() >= nearly_all * shape.folders_read * progress.scope.bytes
}

// Whether files of kinds that haven't been opened may yet be.
pub fn may_read_others(progress: Progress) -> Bool {
  has_been_through = progress.pass > 1 and progress.done.low > progress.scope.bytes
  progress.scope.other_bytes > 0.0 and progress.scope.has_new_kind and not has_been_through
}

// The seconds that are left, for each mix of what's uncertain: the size of the job, the work that's
// done and the pace.
fn estimates(progress: Progress, shape: Shape) -> List<F64> {
  // For passes of equal speed, any pace gives an estimate.
  claim every pace in progress.over_pass {
    if shape.times == [0.0, 1.0]
        and is_pace_in(shape.folders_read * progress.scope.bytes, progress.done.low, pace) {
      not result.is_empty()
    }
  }

  scope = progress.scope

  // An even shape knows nothing of how passes differ, so only this pass's pace is a guide.
  paces = if shape.is_even() { progress.over_pass } else { progress.over_watch }

  // Silence counts against the pace, until all is read. Then it uses up the closing work.
  closing = if has_read_all(progress, shape) { progress.quiet_seconds } else { 0.0 }

  // A pace that spans only a few of a shape's pauses is far out, unless they line up exactly. Once
  // such a run's reading is over, only its length is a guide.
  min_share = if shape.is_even() { 0.0 } else { 10.0 * shape.pause_share() }
  if min_share > 0.0 and may_have_read_all(progress, shape) { return [] }

  sizes = folder_sizes(progress, shape)

  var seconds = List<F64>()
  for index, folder_bytes in sizes {
    invariant every pace in progress.over_pass {
      if index > 0
          and shape.times == [0.0, 1.0]
          and is_pace_in(shape.folders_read * scope.bytes, progress.done.low, pace) {
        not seconds.is_empty()
      }
    }

    work = shape.folders_read * folder_bytes
    for done in [progress.done.low, progress.done.high] {
      for pace in paces {
        if estimate(shape, work, done, pace, closing, min_share) is some(left) {
          seconds.push(left)
        }
      }
    }
  }

  seconds
}

// The sizes that the job may have.
fn folder_sizes(progress: Progress, shape: Shape) -> List<F64> {
  scope = progress.scope
  largest = if may_read_others(progress) { scope.bytes + scope.other_bytes } else { scope.bytes }
  [scope.bytes, largest] + sizes_in_doubt(progress, shape)
}

// The other sizes that an average pass may have. Other kinds may be read in each pass or only once.
fn sizes_in_doubt(progress: Progress, shape: Shape) -> List<F64> {
  doubt = progress.doubt else return []
  (doubt.other_bytes + doubt.other_bytes.map(bytes => bytes / shape.folders_read))
    .map(bytes => doubt.opened_bytes + bytes)
    .filter(size => shape.folders_read * size >= progress.done.low)
}

// Whether the pace was measured over a millionth of the work or more, out of what's done so far.
spec fn is_pace_in(work: F64, done: F64, pace: Stretch) -> Bool {
  1.0 <= work <= 1e20 and 0.0 <= done <= work and work * 1e-6 <= pace.bytes <= done
}

// A share of a run has taken `pace.seconds`, and the rest should take its share too.
fn estimate(
  shape: Shape,
  work: F64,
  done: F64,
  pace: Stretch,
  closing: F64,
  min_share: F64,
) -> F64? {
  claim if shape.times == [0.0, 1.0] and min_share == 0.0 and is_pace_in(work, done, pace) {
    result is not none
  }

  reached = shape.time_at(done / work)
  share = reached - shape.time_at((min(done, work) - pace.bytes) / work)
  if share > min_share {
    (pace.seconds - closing) / share * (1.0 - reached) - closing
  } else {
    none
  }
}

// The time that the slowest of the files being read needs, since idle workers can't help with
// it. If passes are taken to be equally fast, that includes its later ones.
fn time_for_files(unread: [Unread], progress: Progress, shape: Shape) -> Duration {
  claim every file in unread {
    if not file.is_in_doubt { result >= file.left }
  }

  longest_of(unread.map(file => {
    is_beyond_the_end = file.pass > shape.passes and has_read_all(progress, shape)
    if file.is_in_doubt and is_beyond_the_end { return 0s }

    pass = if progress.is_pass_counted { file.pass } else { max(file.pass, progress.pass) }
    later_passes = if shape.is_even() { max(shape.passes - pass, 0) } else { 0 }
    file.left + max(file.per_pass * later_passes, 0s)
  }))
}

fn longest_of(times: [Duration]) -> Duration { max(times.max() else 0s, 0s) }

// Widens the estimates, and by more if few samples, or a short time, are stretched over a long
// wait. `for_files` only moves the late end, since a worker may speed up as the others finish.
fn range_of(estimates: [F64], for_files: Duration, progress: Progress) -> Wait? {
  claim if result is some(wait) { wait.longest >= for_files }
  claim if is_enough(progress, estimates, for_files) { result is some(wait) and wait.longest > 0s }

  span = try span_of(estimates)
  watched = (try progress.over_watch.first()).seconds
  unwatched_share = max(span.high, 0.0) / (max(span.high, 0.0) + watched)
  margin = 1.05 + 0.25 / F64(progress.advances).sqrt() + 0.15 * unwatched_share

  // Progress is only seen in steps, so it may be a step or two ahead of what's known.
  step = watched / F64(progress.advances)
  early = span.low / margin - 2.0 * step - progress.undecided_seconds
  wait_between(early, span.high * margin, for_files)
}

fn by_size(gauge: Gauge, known: Knowledge) -> Forecast {
  claim result is not :finish(_)
  claim if known.runs.is_empty() { result is :unknown }

  if known.runs.is_empty() { return :unknown }
  scope = gauge.tracker.scope(known.kinds())
  largest = if scope.has_new_kind { scope.bytes + scope.other_bytes } else { scope.bytes }
  lengths = span_of(known.runs.flat_map(run => run.lengths(scope.bytes) + run.lengths(largest)))
    else return :unknown
  for_files = longest_of(gauge.unread().map(file => file.left))
  late = lengths.high / 0.75 - gauge.age()
  wait = wait_between(lengths.low * 0.75 - gauge.age(), late, for_files) else return :unknown
  if wait.longest == 0s { :overdue } else { :finish_by_size(wait) }
}

fn span_of(values: [F64]) -> Span? {
  Span { low: try values.min_by(value => value), high: try values.max_by(value => value) }
}

// A time that has already passed leaves no wait. Returns none for one that's too long to state.
// A file may take a tenth longer than its pace so far suggests.
fn wait_between(low: F64, high: F64, for_files: Duration) -> Wait? {
  claim if result is some(wait) { wait.longest >= for_files }
  claim if low < 1e9 and high < 1e9 and for_files < forever {
    result is some(wait) and if high >= 1.0 { wait.longest > 0s }
  }

  if not (low < max_seconds and high < max_seconds and for_files < forever) { return none }
  shortest = wait_of(low)
  Wait { shortest, longest: max(max(wait_of(high), shortest), for_files + for_files / 10) }
}

fn wait_of(seconds: F64) -> Duration {
  (seconds * 1e6).round().to_int_clamped(0, forever.micros()) * 1us
}
