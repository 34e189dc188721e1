// Watches a trace in place of a process, as fast as it can be read.
import error
import io
import system
import ./keeper { Keeper }
import ./record { Closing }
import ./samples { Setup }
import ./trace
import ./watch { Choices, Watch }
import ./watches

// Reads standard input if there's no file, and keeps no record if there's no folder for `records`.
// Returns what `Watch.finish` does.
pub fn replay(file: Path?, choices: Choices, records: Path?) -> Bool {
  var reader = trace.Reader.new(), setup: Setup? = none, watch: Watch? = none
  var line_number = 0, end = trace.End { at: 0.0, ending: :still_running }
  var input = io.reader_or_stdin(file), keeping = Keeper.new(none)
  loop {
    // The rest of a trace may be slow to come.
    if watch is some(watching) and not input.buffered().has('\n') {
      keeping.update(() => watching.sight())
    }

    line = input.read_line() else break
    line_number += 1
    if line.trim().is_empty() or line.starts_with("#") { continue }
    entry = reader.read(line) catch trace.Invalid(invalid) {
      if watch is some(watching) { keeping.update(() => watching.sight()) }
      fail error.other("line {line_number}: {system.unquoted_line(invalid.why)}")
    }

    match take entry {
      :setup(given) => setup = given
      :sample(sample) => {
        end.at = sample.at
        if edit watch is some(watching) {
          watching.observe(sample, none)
          continue
        }

        begun = Watch.new(setup else panic("a trace begins with its setup"), sample, choices)
        if records is some(folder) { keeping = keeper_in(folder) }
        keeping.begin(begun.sight())
        watch = begun
      }
      :end(given) => end = copy given
    }
  }

  var watched = watch else fail error.other("the trace has no samples")
  is_saved = watched.finish(end.at, end.ending)
  keeping.close(watched.sight(), Closing { ending: end.ending, lines: watched.closing_lines })
  is_saved
}

fn keeper_in(folder: Path) -> Keeper {
  Keeper.new(watches.reserve(folder) catch e {
    keeper.warn("{e}")
    none
  })
}
