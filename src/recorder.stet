// Writes a live watch down as a trace, so that a surprising estimate can be replayed.
import file_details
import io
import ./trace { Entry }

pub type Recorder { pub readonly file: Path? }

// With no file, nothing is recorded.
pub fn Recorder.new(take file: Path?) -> Recorder {
  claim if succeeds { result.file == old file }

  if file is some(path) { io.save(path, "") }
  Recorder { file }
}

// A full disk ends the recording, and not the watch.
pub fn Recorder.add(edit self, entry: Entry) {
  claim @file is none or @file == old @file

  path = @file else return
  as_cleanup(() => file_details.append(path, entry.line(), 0o666)) catch e {
    Log.line("waitup: the trace stops here: {e}")
    @file = none
  }
}
