// Writes a live watch down as a trace, so that a surprising estimate can be replayed.
import file_details
import io
import ./trace { Entry }

pub type TraceFile { pub readonly file: Path? }

// With no file, nothing is written.
pub fn TraceFile.new(take file: Path?) -> TraceFile {
  claim if succeeds { result.file == old file }

  if file is some(path) { io.save(path, "") }
  TraceFile { file }
}

// A full disk ends the trace, and not the watch.
pub fn TraceFile.add(edit self, entry: Entry) {
  claim @file is none or @file == old @file

  path = @file else return
  as_cleanup(() => file_details.append(path, entry.line(), 0o666)) catch e {
    Log.line("waitup: the trace stops here: {e}")
    @file = none
  }
}
