// A made-up converter for tests. It's sampled once a second, and knows when it really ends.
import ./gauge { Gauge }
import ./samples { Handle, Input, Sample, Setup }

pub const file_bytes = 1_000_000

pub data Converter {
  files: Size = 10,
  seconds_per_file: List<Size> = [20],  // one for each pass
  is_file_by_file: Bool = false,
  closing_seconds: Size = 0,  // spent writing, after the last read
  shows_offsets: Bool = true,
  reads_per_byte: Size = 1,  // 0 is like mmap, and 2 like a pipeline
  hop_every: Size? = none,   // seconds between hops to the header
}

pub fn Converter.setup(self, joined_after: Size? = none) -> Setup {
  Setup {
    converter: "sonarconv",
    joined_after: joined_after.map(age => F64(age)),
    inputs: List.filled_by(@files, file => Input { name: "{file}.raw", size: file_bytes }),
  }
}

// Each reading of a file in order, with the seconds that it takes.
fn Converter.visits(self) -> List<(Int, Int)> {
  passes = @seconds_per_file.size
  List.filled_by(@files * passes, index => {
    if @is_file_by_file {
      return (index / passes, Int(@seconds_per_file[index % passes]))
    }

    (index % @files, Int(@seconds_per_file[index / @files]))
  })
}

// The samples from `from` seconds after it started until it ends.
pub fn Converter.samples(self, from: Size = 0) -> List<Sample> {
  var samples = List<Sample>(), done = 0
  for (file, seconds) in @visits() {
    for second in 0..seconds {
      offset = file_bytes * (2 * second + 1) / (2 * seconds)
      is_hopping = @hop_every is some(period) and (samples.size + 1) % period == 0
      shown = if is_hopping or not @shows_offsets { 0 } else { offset }
      samples.push(Sample {
        at: 0.0,
        handles: [Handle { fd: 3, file: "{file}.raw", offset: shown }],
        bytes_read: (done + offset) * @reads_per_byte,
      })
    }

    done += file_bytes
  }

  samples.grow_by(@closing_seconds, Sample { at: 0.0, bytes_read: done * @reads_per_byte })
  List.filled_by(samples.size - from, second => Sample {
    ..samples[from + second],
    at: F64(second),
  })
}

// Watches until it's `until` seconds old, or to its end.
pub fn Converter.watch(self, until: Size? = none, joined_after: Size? = none) -> Gauge {
  from = joined_after else 0
  samples = @samples(from)
  count = if until is some(age) { age - from + 1 } else { samples.size }
  var gauge = Gauge.new(@setup(joined_after), samples[0])
  for sample in samples[1..count] { gauge.observe(sample) }
  if until is none { gauge.end_at(F64(count)) }
  gauge
}
