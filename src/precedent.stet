// What an earlier run's own length says about this one, where a pace alone would mislead.
import ./gauge { Progress, nearly_all }
import ./runs { Shape, slices }

// A silence may be this many times as long as before, and still be expected.
const pause_allowance = 1.5

pub data Precedent { seconds: F64, input_bytes: F64, shape: Shape }

// The shares of its time that had passed a little before and after this run's place in its work.
fn Precedent.times_near(self, progress: Progress, folder_bytes: F64, margin: F64) -> (F64, F64) {
  work = @shape.folders_read * folder_bytes
  (
    @shape.time_at(progress.done.low / work - margin),
    @shape.time_at(progress.done.high / work + margin),
  )
}

// By the count of bytes read, nobody can be sure that it has.
pub fn may_have_read_all(progress: Progress, shape: Shape) -> Bool {
  progress.done.high >= nearly_all * shape.folders_read * progress.scope.bytes
}

// Whether it paused between reads, and was silent for about as long at about this point.
pub fn Precedent.explains_silence(self, progress: Progress) -> Bool {
  pause = @shape.pause_share()
  if pause == 0.0 { return false }

  (before, after) = @times_near(progress, progress.scope.bytes, 0.1)
  var longest = if 3.0 * (after - before) >= pause { pause } else { 0.0 }
  if may_have_read_all(progress, @shape) { longest = max(longest, 1.0 - @shape.time_at(1.0)) }

  progress.quiet_seconds <= pause_allowance * longest * @seconds
}

// The seconds that may be left in a job of this size.
pub fn Precedent.estimates(self, progress: Progress, folder_bytes: F64) -> List<F64> {
  if @shape.pause_share() == 0.0 { [] } else { @estimates_with_pauses(progress, folder_bytes) }
}

// Reading says little about the time of a converter that loads and then computes. So this run is
// taken to be as long for its size, unless it's ahead or behind by more than a pause.
fn Precedent.estimates_with_pauses(self, progress: Progress, folder_bytes: F64) -> List<F64> {
  pause = @shape.pause_share()
  (before, after) = @times_near(progress, folder_bytes, 1.0 / F64(slices))
  silent = progress.quiet_seconds + progress.undecided_seconds
  read_until = progress.age - silent

  // The silence after the last read may be longer than any pause.
  elapsed = if after < @shape.time_at(1.0) { progress.age } else { read_until }
  var length = max(@seconds * folder_bytes / @input_bytes, elapsed / min(after + pause, 1.0))
  if before > pause { length = min(length, progress.age / (before - pause)) }

  // The reading that's left has to fit in that time too.
  by_reading = min(max(length - read_until, length * (1.0 - after)), length * (1.0 - before))
  var seconds: List<F64> = [length - progress.age, by_reading - silent]

  // As a silence begins, the two runs are at the same point, so their times can be compared. That
  // takes a whole pause to go by, and no other that's close.
  (reached, _) = @times_near(progress, folder_bytes, 0.0)
  if progress.quiet_seconds > 0.0 and before > pause and reached - before < pause / 4.0 {
    seconds.push(read_until / before - progress.age)
  }

  seconds
}
