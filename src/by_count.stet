// Measures progress roughly, by the count of bytes read, where offsets reveal nothing.
part of gauge

fn Gauge.progress_by_count(self, scope: Scope, reads: Timeline) -> Progress? {
  if not reads.has_pace(@now) or @is_count_left_behind() { return none }

  read = @bytes_read()
  done = input_in(read)

  // A converter that maps its input reads a little as it starts, and then no more.
  silence = @activity.silence_of_count(@now, @by_offsets, reads)
  if silence.is_unusual() and read < scope.bytes / 2.0 and not @has_stopped_mid_input(reads) {
    return none
  }

  pass = @believed_pass(pass_at(0.98 * read, scope), read, scope)
  Progress {
    basis: :read_count,
    has_skims: false,
    scope,
    done,
    pass,
    is_pass_counted: false,
    is_file_by_file: false,
    is_of_one_file: false,
    folder_passes: passes_needed(done, scope),
    least_passes: passes_needed(done, scope),
    over_watch: reads.paces(@now, reads.gained()),
    over_pass: reads.paces(@now, read - F64(pass - 1) * scope.bytes),
    advances: reads.advances,
    age: @age(),
    undecided_seconds: 0.0,
    quiet_seconds: silence.seconds,
    is_stalled: silence.is_stall(),
  }
}

// The count includes libraries, pipes and headers that were read again.
fn input_in(read: F64) -> Span { Span { low: 0.9 * read, high: read } }

// Whether the converter gets through files with next to no reading, as when it maps all but
// headers.
fn Gauge.is_count_left_behind(self) -> Bool {
  still_open = @tracker.open_files().sum(name => F64(@tracker.sweep(name).size))
  @bytes_read() - @startup_read < (@tracker.bytes_opened - still_open) / 100.0
}

// Whether a count that's now quiet had risen by more than headers hold, and no file has been taken
// up since.
fn Gauge.has_stopped_mid_input(self, reads: Timeline) -> Bool {
  @bytes_read() - @startup_read > margins.all_headers(@tracker.bytes_opened)
    and @activity.last_move - reads.last_advance() <= reads.several_advances()
}
