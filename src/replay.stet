// Watches a trace in place of a process, as fast as it can be read.
import error
import io
import system
import ./samples { Setup }
import ./trace
import ./watch { Choices, Watch }

// Reads standard input if there's no file. Returns what `Watch.finish` does.
pub fn replay(file: Path?, choices: Choices) -> Bool {
  var reader = trace.Reader.new(), setup: Setup? = none, watch: Watch? = none
  var line_number = 0, end = trace.End { at: 0.0, ending: :still_running }
  io.reader_or_stdin(file).each_line(line => {
    line_number += 1
    if line.trim().is_empty() or line.starts_with("#") { return }
    entry = reader.read(line) catch trace.Invalid(invalid) {
      fail error.other("line {line_number}: {system.unquoted_line(invalid.why)}")
    }

    match take entry {
      :setup(given) => setup = given
      :sample(sample) => {
        end.at = sample.at
        if edit watch is some(watching) { return watching.observe(sample, none) }
        watch = Watch.new(setup else panic("a trace begins with its setup"), sample, choices)
      }
      :end(given) => end = copy given
    }
  })

  var watched = watch else fail error.other("the trace has no samples")
  watched.finish(end.at, end.ending)
}
