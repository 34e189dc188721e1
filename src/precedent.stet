// What an earlier run's own length says about this one, where a pace alone would mislead.
import ./progress { Progress, nearly_all }
import ./runs { Run, Shape, slices }

// A silence may be this many times as long as before, and still be expected.
const pause_allowance = 1.5

// A run, and the shape that it has.
pub data Precedent { run: Run, shape: Shape }

// The shares of its time that had passed a little before and after this run's place in its work.
fn Precedent.times_near(self, progress: Progress, folder_bytes: F64, margin: F64) -> (F64, F64) {
  work = @shape.folders_read * folder_bytes
  (
    @shape.time_at(progress.done.low / work - margin),
    @shape.time_at(progress.done.high / work + margin),
  )
}

// By the count of bytes read, nobody can be sure that it has.
pub fn may_have_read_all(progress: Progress, shape: Shape) -> Bool {
  progress.done.high >= nearly_all * shape.folders_read * progress.scope.bytes
}

// Whether it gives reason to expect a silence this long, at about this point.
pub fn Precedent.explains_silence(self, progress: Progress) -> Bool {
  pause = @shape.pause_share()
  (before, after) = @times_near(progress, progress.scope.bytes, 0.1)
  var silences: List<F64> = if 3.0 * (after - before) >= pause {
    [pause * @run.seconds]
  } else {
    []
  }

  if may_have_read_all(progress, @shape) {
    silences += @closings(progress.scope.bytes)
    if pause > 0.0 { silences.push(@closing()) }
  }

  silences.any(seconds => progress.quiet_seconds <= pause_allowance * seconds)
}

fn Precedent.closing(self) -> F64 { (1.0 - @shape.time_at(1.0)) * @run.seconds }

// The times that a job of this size may take after its last read, if that's in doubt.
pub fn Precedent.closings(self, folder_bytes: F64) -> List<F64> {
  @run.growths(folder_bytes).map(growth => growth * @closing())
}

// The seconds that may be left in a job of this size, if the converter pauses.
pub fn Precedent.estimates_with_pauses(self, progress: Progress, folder_bytes: F64) -> List<F64> {
  ratio = folder_bytes / @run.input_bytes
  var seconds = @by_length(progress, folder_bytes, ratio * @run.seconds)

  growths = @run.growths(folder_bytes)
  for start in growths {
    for end in growths {
      (shape, stretch) = @shape.stretched(start, ratio, end) else continue
      seconds += Precedent { ..self, shape }.by_length(
        progress,
        folder_bytes,
        stretch * @run.seconds,
      )
    }
  }

  seconds
}

// Reading says little about the time of a converter that loads and then computes. So this run is
// taken to be as long as `expected`, unless it's ahead or behind by more than a pause.
fn Precedent.by_length(self, progress: Progress, folder_bytes: F64, expected: F64) -> List<F64> {
  pause = @shape.pause_share()
  (before, after) = @times_near(progress, folder_bytes, 1.0 / F64(slices))
  silent = progress.quiet_seconds + progress.undecided_seconds
  read_until = progress.age - silent

  // The silence after the last read may be longer than any pause.
  elapsed = if after < @shape.time_at(1.0) { progress.age } else { read_until }
  var length = max(expected, elapsed / min(after + pause, 1.0))
  if before > pause { length = min(length, progress.age / (before - pause)) }

  // The reading that's left has to fit in that time too.
  by_reading = min(max(length - read_until, length * (1.0 - after)), length * (1.0 - before))
  var seconds: List<F64> = [length - progress.age, by_reading - silent]

  // Work that was only roughly counted can't show for sure that this run is ahead or behind.
  if not @shape.is_counted { seconds.push(expected - progress.age) }

  // As a silence begins, the two runs are at the same point, so their times can be compared. That
  // takes a whole pause to go by, and no other that's close.
  (_, reached) = @times_near(progress, folder_bytes, 0.0)
  if progress.quiet_seconds > 0.0 and before > pause and reached - before < pause / 4.0 {
    seconds.push(read_until / before - progress.age)
  }

  seconds
}
