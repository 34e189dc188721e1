// Measures the silences between a converter's reads.
import ./reading { Interval }

// A shorter one is part of steady reading.
const min_pause_seconds = 3.0

// `reads` is from the first to the last.
pub type Pauses { reads: Interval? = none, longest: F64 = 0.0, total: F64 = 0.0 }

pub fn Pauses.new() -> Pauses { Pauses {} }

// It read something in this interval. The time between two samples is no pause, however long.
pub fn Pauses.note_read(edit self, interval: Interval) {
  before = @reads else interval
  @reads = Interval { from: before.from, to: interval.to }

  seconds = interval.from - before.to
  if seconds < min_pause_seconds { return }
  @longest = max(@longest, seconds)
  @total += seconds
}

// The longest, or 0 if they come to under a tenth of the time between its first and last reads.
pub fn Pauses.seconds(self) -> F64 {
  if @reads is some(reads) and 10.0 * @total >= reads.to - reads.from { @longest } else { 0.0 }
}
