// Adds up the time when the watcher wasn't looking, as after Ctrl-Z.

// A gap between samples is a lapse if it's this long, and ten times the one before it.
const min_lapse_seconds = 5.0

pub type Lapses { last_gap: F64 = 0.0, pub readonly seconds: F64 = 0.0 }

pub fn Lapses.new() -> Lapses { Lapses {} }

pub fn Lapses.note_gap(edit self, gap: F64) {
  if @last_gap > 0.0 and gap > max(min_lapse_seconds, 10.0 * @last_gap) { @seconds += gap }
  @last_gap = gap
}

// Whether they're enough of a watch this long to have hidden work that matters.
pub fn Lapses.matter(self, now: F64) -> Bool { @seconds > 0.02 * now }
