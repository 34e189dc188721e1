// Turns progress, and what earlier runs taught, into a range of finishing times.
import ./estimates { Guide }
import ./gauge { Gauge }
import ./precedent { Precedent }
import ./progress { Progress, Span }
import ./reading { Unread }
import ./runs { Passes, Run, Shape }

// A longer wait, of over 31 years, isn't stated.
const max_seconds = 1e9

// What's known of the converter beforehand. `told` is a number of passes that the user gave.
pub data Knowledge { told: Passes? = none, runs: List<Run> = [] }

// The time that's left.
pub data Wait { shortest: Duration, longest: Duration } where 0s <= shortest <= longest

pub type Forecast =
  | finish(Wait)
  | finish_by_size(Wait)  // from the length of earlier runs alone
  | pass_end(Wait, another_pass: Duration)  // the number of passes is unknown
  | between_passes  // the same, and this pass has been read
  | closing  // it has read all that was expected, and is taking longer to end than before
  | overdue  // it shows nothing, and has outlasted earlier runs
  | stalled
  | unknown

// Whether it leaves time for this much more reading.
spec fn Forecast.allows(self, time: Duration) -> Bool {
  match self {
    :finish(wait) | :finish_by_size(wait) | :pass_end(wait, _) => wait.longest >= time
    :between_passes | :closing | :overdue => time <= 0s
    :stalled | :unknown => true
  }
}

pub fn Knowledge.kinds(self) -> List<Text> { @runs.flat_map(run => copy run.kinds) }

// The ways that this run may go, given that it makes at least `least_passes`.
pub fn Knowledge.guides(self, least_passes: Int) -> List<Guide> {
  claim every guide in result {
    guide.shape().passes >= least_passes and @vouches_for(guide.shape().passes)
  }

  claim every passes: Int {
    if passes >= least_passes and @vouches_for(passes) { not result.is_empty() }
  }

  var guides = List<Guide>()
  for run in @runs {
    shape = run.shape else continue
    if shape.passes >= least_passes and shape.passes == (@told else shape.passes) {
      guides.push(:earlier(Precedent { run, shape }))
    }
  }

  if guides.any(guide => guide.shape().is_counted) {
    return guides.filter(guide => guide.shape().is_counted)
  }

  if guides.is_empty() and @told is some(passes) and passes >= least_passes {
    return [:told(Shape.even(passes))]
  }

  guides
}

// Whether the user gave this number of passes, or else an earlier run made it.
spec fn Knowledge.vouches_for(self, passes: Int) -> Bool {
  if @told is some(told) { return told == passes }
  any run in @runs { run.shape is some(shape) and shape.passes == passes }
}

pub fn forecast(gauge: Gauge, progress: Progress?, known: Knowledge) -> Forecast {
  // A finishing time rests on a number of passes that was given or seen before, and that this run
  // hasn't already exceeded.
  claim if result is :finish(_) {
    progress is some(seen)
      and any passes: Int { passes >= seen.least_passes and known.vouches_for(passes) }
  }

  // With nothing to go on, there's no finishing time of any kind.
  claim if known.told is none and known.runs.is_empty() {
    result is not :finish(_) | :finish_by_size(_)
  }

  // With a number of passes that still fits, and a pace to go by, there is a finishing time.
  claim every passes: Int {
    if progress is some(seen) and passes >= seen.least_passes and known.vouches_for(passes) {
      fitting = known.guides(seen.least_passes)
      left = estimates.all(seen, fitting)
      if not seen.is_stalled
          and is_enough(seen, left, slowest_file(gauge.unread(), seen, fitting)) {
        result is :finish(_)
      }
    }
  }

  // No range ends before a file that's being read can, at the pace that was measured for it. Nor
  // is reading said to be over.
  claim every file in gauge.unread() {
    if not file.is_in_doubt { result.allows(file.left) }
  }

  seen = progress else return by_size(gauge, known)
  guides = known.guides(seen.least_passes)
  if guides.is_empty() { return until_pass_ends(seen, gauge.unread()) }

  until_finish(seen, gauge.unread(), guides)
}

// Whether progress has been watched for a second, and at that pace the seconds that are `left` come
// to one or more. No figure may be over three years.
spec fn is_enough(progress: Progress, left: [F64], for_files: Duration) -> Bool {
  progress.advances >= 1
    and progress.over_watch.first() is some(watched)
    and 1.0 <= watched.seconds <= 1e8
    and 0.0 <= progress.undecided_seconds <= 1e8
    and (any seconds in left { seconds >= 1.0 })
    and (every seconds in left { -1e8 <= seconds <= 1e8 })
    and 0s <= for_files <= 100_000_000s
}

fn until_finish(progress: Progress, unread: [Unread], guides: [Guide]) -> Forecast {
  claim if not progress.is_stalled
      and is_enough(
        progress,
        estimates.all(progress, guides),
        slowest_file(unread, progress, guides),
      ) {
    result is :finish(_)
  }

  if progress.is_stalled and not guides.any(guide => explains_silence(guide, progress)) {
    return :stalled
  }

  for_files = slowest_file(unread, progress, guides)
  wait = range_of(estimates.all(progress, guides), for_files, progress) else return :unknown
  if wait.longest == 0s { :closing } else { :finish(wait) }
}

fn explains_silence(guide: Guide, progress: Progress) -> Bool {
  progress.has_read_all(guide.shape().folders_read)
    or (guide is :earlier(precedent) and precedent.explains_silence(progress))
}

fn slowest_file(unread: [Unread], progress: Progress, guides: [Guide]) -> Duration {
  longest_of(guides.map(guide => time_for_files(unread, progress, guide.shape())))
}

fn until_pass_ends(progress: Progress, unread: [Unread]) -> Forecast {
  claim result is not :finish(_) | :finish_by_size(_)

  shape = Shape.even(max(progress.passes_begun(), 1))
  for_files = time_for_files(unread, progress, shape)
  if progress.has_read_all(shape.folders_read)
      and progress.quiet_seconds > 0.0
      and for_files == 0s {
    return :between_passes
  }

  if progress.is_stalled { return :stalled }

  wait = range_of(estimates.by_pace(progress, shape), for_files, progress) else return :unknown
  pace = progress.over_pass.first() else return :unknown
  another_pass = Duration.from_float_seconds(progress.scope.bytes * pace.seconds / pace.bytes)
    else return :unknown
  if wait.longest == 0s { :between_passes } else { :pass_end(wait, another_pass) }
}

// The time that the slowest of the files being read needs, since idle workers can't help with
// it. If passes are taken to be equally fast, that includes its later ones.
fn time_for_files(unread: [Unread], progress: Progress, shape: Shape) -> Duration {
  claim every file in unread {
    if not file.is_in_doubt { result >= file.left }
  }

  longest_of(unread.map(file => {
    is_beyond_the_end = file.pass > shape.passes and progress.has_read_all(shape.folders_read)
    if file.is_in_doubt and is_beyond_the_end { return 0s }

    pass = if progress.is_pass_counted { file.pass } else { max(file.pass, progress.pass) }
    later_passes = if shape.is_even() { max(shape.passes - pass, 0) } else { 0 }
    file.left + max(file.per_pass * later_passes, 0s)
  }))
}

fn longest_of(times: [Duration]) -> Duration { max(times.max() else 0s, 0s) }

// Widens the estimates of what's `left`, and by more if few samples, or a short time, are stretched
// over a long wait. `for_files` only moves the late end, since a worker may speed up as the others
// finish.
fn range_of(left: [F64], for_files: Duration, progress: Progress) -> Wait? {
  claim if result is some(wait) { wait.longest >= for_files }
  claim if is_enough(progress, left, for_files) { result is some(wait) and wait.longest > 0s }

  span = try span_of(left)
  watched = (try progress.over_watch.first()).seconds
  unwatched_share = max(span.high, 0.0) / (max(span.high, 0.0) + watched)
  margin = 1.05 + 0.25 / F64(progress.advances).sqrt() + 0.15 * unwatched_share

  // Progress is only seen in steps, so it may be a step or two ahead of what's known.
  step = watched / F64(progress.advances)
  early = span.low / margin - 2.0 * step - progress.undecided_seconds
  wait_between(early, span.high * margin, for_files)
}

// With no progress to go by, there's only the length of earlier runs.
fn by_size(gauge: Gauge, known: Knowledge) -> Forecast {
  claim result is not :finish(_)
  claim if known.runs.is_empty() { result is :unknown }

  if known.runs.is_empty() { return :unknown }
  scope = gauge.tracker.scope(known.kinds())
  largest = if scope.has_new_kind { scope.bytes + scope.other_bytes } else { scope.bytes }
  lengths = span_of(known.runs.flat_map(run => run.lengths(scope.bytes) + run.lengths(largest)))
    else return :unknown
  for_files = longest_of(gauge.unread().map(file => file.left))
  late = lengths.high / 0.75 - gauge.age()
  wait = wait_between(lengths.low * 0.75 - gauge.age(), late, for_files) else return :unknown
  if wait.longest == 0s { :overdue } else { :finish_by_size(wait) }
}

fn span_of(values: [F64]) -> Span? {
  Span { low: try values.min_by(value => value), high: try values.max_by(value => value) }
}

// A time that has already passed leaves no wait. Returns none for one that's too long to state.
// A file may take a tenth longer than its pace so far suggests.
fn wait_between(low: F64, high: F64, for_files: Duration) -> Wait? {
  claim if result is some(wait) { wait.longest >= for_files }
  claim if low < 1e9 and high < 1e9 and for_files < forever {
    result is some(wait) and if high >= 1.0 { wait.longest > 0s }
  }

  if not (low < max_seconds and high < max_seconds and for_files < forever) { return none }
  shortest = wait_of(low)
  Wait { shortest, longest: max(max(wait_of(high), shortest), for_files + for_files / 10) }
}

fn wait_of(seconds: F64) -> Duration {
  (seconds * 1e6).round().to_int_clamped(0, forever.micros()) * 1us
}
