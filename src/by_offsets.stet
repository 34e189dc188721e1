// Measures progress where offsets are clear.
part of gauge

fn Gauge.progress_by_offsets(self, scope: Scope) -> Progress? {
  if not @by_offsets.has_pace(@now) { return none }

  seen = @by_offsets.gained()
  before = @work_before_watch(scope)
  unseen = @bytes_missed() + (if @skimmed > 0.0 { @skims.header_bytes } else { 0.0 })
  done = Span { low: before.low + seen, high: before.high + seen + unseen }

  current = try @tracker.current
  file_pass = @file_pass(current)
  is_file_by_file = @is_file_by_file()
  is_pass_counted = (@has_seen_all() or is_file_by_file) and not @has_skims()
  inferred = if is_pass_counted or is_file_by_file {
    file_pass
  } else {
    max(file_pass, @inferred_pass(current, done, scope))
  }

  pass = max(@place(current).pass, @believed_pass(inferred, done.low, scope))
  folder_passes = max(
    max(@tracker.usual_pass(), passes_needed(done, scope)),
    if @follows_quick_pass(pass, scope) { pass } else { 1 },
  )

  is_of_one_file = @is_ahead_alone(current, folder_passes)
  passes_before = (if is_of_one_file { folder_passes } else { pass }) - 1
  pass_start = if is_file_by_file { 0.0 } else { F64(passes_before) * scope.bytes }

  silence = @activity.silence_of_offsets(@now, @by_offsets)
  undecided_seconds = max(silence.since - @by_offsets.last_advance(), 0.0)
  until = @now - undecided_seconds  // That time may prove to be work, so it doesn't slow the pace.
  Progress {
    basis: :offsets,
    has_skims: @has_skims(),
    scope,
    done,
    pass,
    is_pass_counted,
    is_file_by_file,
    is_of_one_file,
    folder_passes,
    least_passes: if is_of_one_file {
      folder_passes
    } else {
      max(folder_passes, min(file_pass, pass))
    },
    over_watch: @by_offsets.paces(until, seen),
    over_pass: @paces_in_pass(until, done.middle() - pass_start),
    advances: @by_offsets.advances,
    age: @age(),
    undecided_seconds,
    quiet_seconds: silence.seconds,
    is_stalled: silence.is_stall(),
  }
}

// Coming back to a file from others may begin the folder's next pass, but no later one.
fn Gauge.is_ahead_alone(self, name: Str, folder_passes: Int) -> Bool {
  pass = @place(name).pass
  pass > folder_passes and (@rounds.is_retry(name) or pass - 1 > folder_passes)
}

fn Gauge.has_seen_all(self) -> Bool { not @is_attached() and not @has_lapsed() }

fn Gauge.is_file_by_file(self) -> Bool {
  skims_most = @skims.is_before_each and 4.0 * @skims.quick_bytes >= @bytes_seen()
  skims_most or (@rereads_early and @tracker.usual_pass() > 1)
}

// If each file is skimmed before it's read, the reading is its second pass.
fn Gauge.file_pass(self, name: Str) -> Int {
  pass = @place(name).pass
  if @skims.is_before_each and @is_file_by_file() { max(pass, 2) } else { pass }
}

// With only skims in doubt the work is known to within a file, so the middle of that file decides.
fn Gauge.inferred_pass(self, current: Str, done: Span, scope: Scope) -> Int {
  if not @has_seen_all() { return pass_at(done.middle(), scope) }
  pass_at(done.low + F64(@tracker.sweep(current).size / 2 - @place(current).offset), scope)
}

// Whether a quick pass ended where this one began, which leaves no doubt that this is another.
fn Gauge.follows_quick_pass(self, pass: Int, scope: Scope) -> Bool {
  since = @skims.since_quick_pass else return false
  pass > 1 and @has_seen_all() and since.initial() >= F64(pass - 1) * scope.bytes
}

// A quick pass that's over is no guide to the pace, and the work that's left may all be slow.
fn Gauge.paces_in_pass(self, until: F64, bytes: F64) -> List<Stretch> {
  if not @has_skims() { return @by_offsets.paces(until, bytes) }

  var stretches = match @skims.since_quick_pass {
    some(since) => since.paces(until, min(bytes, since.gained()))
    none => @by_offsets.paces(until, bytes)
  }

  if @skims.slow_pace() is some(slow) { stretches.push(slow) }
  stretches
}

fn Gauge.work_before_watch(self, scope: Scope) -> Span {
  start = @head_start else return Span { low: 0.0, high: 0.0 }
  guess = start.guess(@by_offsets, @now, @bytes_read(), @glimpsed_share())
  (in_open_files, is_split) = (@by_offsets.initial(), @tracker.has_splits)
  Span {
    low: head_start.fit(guess.low, in_open_files, scope, is_split),
    high: head_start.fit(guess.high, in_open_files, scope, is_split),
  }
}

// Glimpses leave no doubt about the work that's been counted as skims.
fn Gauge.glimpsed_share(self) -> F64 {
  if @has_skims() { return 0.0 }
  max(@manner().glimpsed_share - @quick_bytes() / max(@bytes_seen(), 1.0), 0.0)
}

// At most how much was read from files that were only glimpsed, or during a lapse.
fn Gauge.bytes_missed(self) -> F64 {
  seen = @by_offsets.gained()
  by_time =
    2.0 * seen * (@glimpsed_share() + @lapses.seconds / (@now - @lapses.seconds)) + @steps_missed()
  if @by_count is none { return by_time }
  min(by_time, max(@read_while_watched() - seen, 0.0))
}

// A worker's first and last steps in its part fall between samples. Without them, an attached run
// could seem to end short of a pass.
fn Gauge.steps_missed(self) -> F64 {
  if @is_attached() { 2.0 * @tracker.split_step } else { 0.0 }
}
