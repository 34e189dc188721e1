// Measures the silences between a converter's reads, and those at either end of its run.
import ./reading { Interval }

// A shorter one is part of steady reading.
const min_pause_seconds = 3.0

// `reads` is from the first to the last.
pub type Pauses { reads: Interval? = none, longest: F64 = 0.0, total: F64 = 0.0 }

pub fn Pauses.new() -> Pauses { Pauses {} }

// It read something in this interval. The time between two samples is no pause, however long.
pub fn Pauses.note_read(edit self, interval: Interval) {
  before = @reads else interval
  @reads = Interval { from: before.from, to: interval.to }

  seconds = interval.from - before.to
  if seconds < min_pause_seconds { return }
  @longest = max(@longest, seconds)
  @total += seconds
}

// The longest, or 0 if they come to under a tenth of the time between its first and last reads.
pub fn Pauses.seconds(self) -> F64 {
  if @reads is some(reads) and 10.0 * @total >= reads.to - reads.from { @longest } else { 0.0 }
}

pub type IdleEnds {
  idle_until: F64 = 0.0,   // the last sample before an input was seen open
  closed_at: F64? = none,  // the first since one last was
}

pub fn IdleEnds.new() -> IdleEnds { IdleEnds {} }

pub fn IdleEnds.observe(edit self, now: F64, has_begun: Bool, has_input_open: Bool) {
  if not has_begun { @idle_until = now }
  @closed_at = if has_input_open { none } else { @closed_at else now }
}

// The time before an input was first seen open, and since one last was.
pub fn IdleEnds.seconds(self, now: F64) -> F64 { @idle_until + now - (@closed_at else now) }
