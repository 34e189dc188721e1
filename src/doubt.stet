// Nobody can see what a converter read before an attach. That's taken to be the kinds of file that
// it has opened since, but other kinds may explain the same work with fewer passes.
import ./forecast { Knowledge }
import ./gauge { Gauge }
import ./progress { Doubt, Progress, nearly_all, passes_needed }

// Other kinds are left out if they come to less than this share of those that were opened. The work
// before an attach isn't known more closely than that.
const small_share = 0.05

// A range allows for each mix of this many kinds. Any smaller ones are taken together.
const kinds_to_mix = 3

// The progress to report. It has the other kinds in it if only they fit what's known.
pub fn progress(gauge: Gauge, known: Knowledge) -> Progress? {
  usual = try gauge.progress(known.kinds())
  if not gauge.is_attached() { return usual }

  seen = try gauge.progress([])
  wider = with_other_kinds(gauge, seen) else return usual
  if wider.least_passes >= seen.least_passes and not doubts_new_pass(gauge, seen, wider) {
    return usual
  }

  var doubt = Doubt { opened_bytes: seen.scope.bytes, other_bytes: [] }
  is_wider = fits(wider, known) and not fits(usual, known)

  // Earlier runs that fit also say which kinds it reads.
  if is_wider or (fits(usual, known) and usual.scope.has_new_kind) {
    doubt.other_bytes = totals(gauge.kinds_maybe_read().values())
  }

  Progress { ..(if is_wider { wider } else { usual }), doubt }
}

// A pass that has only just begun is shown before the run is held to make it.
fn doubts_new_pass(gauge: Gauge, seen: Progress, wider: Progress) -> Bool {
  earlier_passes = F64(seen.passes_begun() - 1) * seen.scope.bytes
  wider.passes_begun() < seen.passes_begun()
    and gauge.watched(seen.basis).high < nearly_all * earlier_passes
}

fn fits(explanation: Progress, known: Knowledge) -> Bool {
  not known.guides(explanation.least_passes).is_empty()
}

// The size of each mix of these kinds.
fn totals(sizes: [F64]) -> List<F64> {
  var parts = sizes.sorted_by(size => -size), sums: List<F64> = [0.0]
  if parts.size > kinds_to_mix {
    smaller = parts.split_off(kinds_to_mix)
    parts.push(smaller.sum())
  }

  for size in parts { sums += sums.map(sum => sum + size) }
  sums
}

// The progress if the converter also reads all the other kinds that it may have. `seen` is the
// progress without them.
fn with_other_kinds(gauge: Gauge, seen: Progress) -> Progress? {
  if not gauge.is_attached() { return none }

  others = gauge.kinds_maybe_read()
  if others.values().sum() <= small_share * seen.scope.bytes { return none }

  // They can't explain what has been watched.
  watched = passes_needed(gauge.watched(seen.basis), seen.scope)
  var wider = try gauge.progress(others.keys())
  wider.folder_passes = max(wider.folder_passes, watched)
  wider.least_passes = max(wider.least_passes, watched)
  wider
}

// Whether a run that ends now may have made fewer passes over more kinds of file.
pub fn ends_in_doubt(gauge: Gauge) -> Bool {
  seen = gauge.progress([]) else return false
  with_other_kinds(gauge, seen) is some(wider)
    and (wider.folder_passes < seen.folder_passes or wider.least_passes < seen.least_passes)
}
