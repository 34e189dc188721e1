// Writes made-up traces, for tests that replay them.
import ./made_up { Converter }
import ./samples { Ending, Handle, Input, Sample, Setup }
import ./trace { End, Entry }

pub const megabyte = 1_000_000
pub const gigabyte = 1000 * megabyte

pub data Trace { setup: Setup, samples: List<Sample> = [] }

// A trace of "conv", over files of one size. They're called a.raw, b.raw and so on, and after z.raw
// comes aa.raw.
pub fn Trace.over(files: Size, size: Size) -> Trace {
  inputs = List.filled_by(files, file => {
    Input { name: "{Char(u8('a') + u8(file % 26))}".repeat(1 + file / 26) + ".raw", size }
  })

  Trace { setup: Setup { converter: "conv", inputs } }
}

// Adds a sample in which the input with this number is open, or none is. `read` is the count of
// bytes read. With several `workers`, each has the file open at that offset.
pub fn Trace.see(
  edit self,
  at: F64,
  file: Int? = none,
  offset: Int = 0,
  read: Int? = none,
  workers: Size = 1,
) {
  handles = List.filled_by(workers, worker => 1 + worker).filter_map(pid => {
    Handle { pid, fd: 3, file: @setup.inputs[try file].name, offset }
  })

  @samples.push(Sample { at, handles, bytes_read: read.map(bytes => Size(bytes)) })
}

// Returns the whole trace as it would be in a file.
pub fn Trace.ending(self, at: F64, ending: Ending) -> Text {
  var text = Entry.setup(@setup).line()
  for sample in @samples { text += Entry.sample(sample).line() }
  text + Entry.end(End { at, ending }).line()
}

pub fn trace_of(
  converter: Converter,
  ending: Ending = :succeeded,
  name: Str = "sonarconv",
) -> Text {
  whole = Trace {
    setup: Setup { ..converter.setup(), converter: name },
    samples: converter.samples(),
  }

  whole.ending(F64(whole.samples.size), ending)
}
