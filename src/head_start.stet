// Guesses at the work that a converter did before it was attached to.
import ./progress { Span }
import ./samples { Sample }
import ./spell { tolerance }
import ./timeline { Timeline }
import ./tracker { Scope, Tracker }

// The head start runs until offsets can be measured, which is `at` seconds into the watch.
pub type HeadStart {
  pub readonly age: F64,  // the converter's, at the attach
  at: F64,
  pub readonly read: F64,  // its count of bytes read by then
  unplaced: Set<Text>,  // the files that were open at the attach, until their offsets are believed
  has_placed_any: Bool = false,
}

pub fn HeadStart.new(age: F64, first: Sample) -> HeadStart {
  HeadStart {
    age,
    at: first.at,
    read: F64(first.bytes_read else 0),
    unplaced: Set.of(first.handles.map(handle => copy handle.file)),
  }
}

pub spec fn HeadStart.has_placed_all(self) -> Bool { @unplaced.is_empty() }

// The ground that a file had covered before the watch began turns up as one leap, which mustn't
// count as pace. So measuring starts when the first such file is placed or closed, and starts again
// after any later leap. A file that was only held open, and is read from its start, makes none.
// Returns whether measuring has to start now.
pub fn HeadStart.place_files(edit self, tracker: Tracker) -> Bool {
  claim if (old self).has_placed_all() { not result }

  var starts_now = false
  for name in copy @unplaced {
    sweep = tracker.sweep(name)
    if tracker.is_open(name) and not sweep.is_past_header() and sweep.split() is none { continue }
    _ = @unplaced.swap_remove(name)
    if not @has_placed_any or sweep.has_just_leapt() { starts_now = true }
    @has_placed_any = true
  }

  starts_now
}

pub fn HeadStart.extend_to(edit self, at: F64, read: F64) {
  @at = at
  @read = read
}

// Supposes that offsets moved then as they have since, for each byte read or else for each second.
// `read` is the count `now`. The work may be more by the share that was only glimpsed.
pub fn HeadStart.guess(
  self,
  by_offsets: Timeline,
  now: F64,
  read: F64,
  glimpsed_share: F64,
) -> Span {
  seen = by_offsets.gained()
  read_since = read - @read
  (bytes, doubt) = if read_since > 0.0 {
    (seen * @read / read_since, 0.05)
  } else {
    (seen * (@age + @at) / (now - @at), 0.25)
  }

  spread = doubt + 1.0 / F64(by_offsets.advances)
  Span { low: bytes * (1.0 - spread), high: bytes * (1.0 + spread + glimpsed_share) }
}

// Makes a guess agree with how far the open files had got. With a single file the offset is exact,
// and only the number of earlier passes is a guess. That isn't so if workers split it.
pub fn fit(guess: F64, in_open_files: F64, scope: Scope, is_split: Bool) -> F64 {
  unseen = max(guess - in_open_files, 0.0)
  is_exact = scope.files == 1 and not is_split
  in_open_files + if is_exact { (unseen / scope.bytes).round() * scope.bytes } else { unseen }
}

// The size of each kind of file that it hasn't been seen to open, and may have read before the
// watch began. `read` is its count now.
pub fn HeadStart.kinds_maybe_read(self, tracker: Tracker, read: F64) -> Map<Text, F64> {
  var kinds = tracker.unopened_kinds()
  has_count = read > @read
  if has_count {
    kinds.retain((_, bytes) => (1.0 - tolerance) * bytes <= @read)
  }

  kinds
}
