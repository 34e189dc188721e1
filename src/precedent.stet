// An earlier run that this one may repeat, and the silences that it gives reason to expect.
import ./progress { Progress }
import ./runs { Run, Shape }

// A silence may be this many times as long as before, and still be expected.
const pause_allowance = 1.5

// A run, and the shape that it has.
pub data Precedent { run: read Run, shape: Shape }

// The shares of its time that had passed a little before and after this run's place in its work.
pub fn Precedent.times_near(
  self,
  progress: Progress,
  folder_bytes: F64,
  margin: F64,
) -> (F64, F64) {
  work = @shape.folders_read * folder_bytes
  (
    @shape.time_at(progress.done.low / work - margin),
    @shape.time_at(progress.done.high / work + margin),
  )
}

// Whether it gives reason to expect a silence this long, at about this point.
pub fn Precedent.explains_silence(self, progress: Progress) -> Bool {
  pause = @shape.pause_share()
  (before, after) = @times_near(progress, progress.scope.bytes, 0.1)
  var silences: List<F64> = if 3.0 * (after - before) >= pause {
    [pause * @run.seconds]
  } else {
    []
  }

  if progress.may_have_read_all(@shape.folders_read) {
    silences += @closings(progress.scope.bytes)
    if pause > 0.0 { silences.push(@closing()) }
  }

  silences.any(seconds => progress.quiet_seconds <= pause_allowance * seconds)
}

fn Precedent.closing(self) -> F64 { (1.0 - @shape.time_at(1.0)) * @run.seconds }

// The times that a job of this size may take after its last read, if that's in doubt.
pub fn Precedent.closings(self, folder_bytes: F64) -> List<F64> {
  @run.growths(folder_bytes).map(growth => growth * @closing())
}
