// A converter for tests whose workers each follow a plan. It says what's really going on at each
// sample.
import ./gauge { Gauge }
import ./samples { Handle, Input, Sample, Setup }

// A worker moves through a file at a steady pace.
pub data Leg {
  file: Int,
  ms: Int,
  from: Size = 0,
  to: Size,
  pass: Int = 1,
  reads_per_byte: Size = 1,  // 2 is like a pipeline
}

// The file of a leg that reads something other than an input.
pub const other_file = -1

pub data Plan {
  sizes: List<Size>,
  workers: List<List<Leg>>,
  sample_ms: Int = 250,
  joined_ms: Int? = none,
  shows_count: Bool = false,
  kinds: List<Text> = [],  // the first files' extensions, and the rest are .raw
}

// A worker is `ms` into a leg.
pub data Position { worker: Int, leg: Leg, ms: Int, kind: Text }

pub fn Position.file(self) -> Text { name_of(@leg.file, @kind) }
pub fn Position.offset(self) -> Size { @leg.from + (@leg.to - @leg.from) * @ms / @leg.ms }

pub data Truth { sample: Sample, places: List<Position>, input_read: Int, left: Duration }

fn name_of(file: Int, kind: Str) -> Text { "{file.zero_pad(3)}.{kind}" }

fn Plan.kind(self, file: Int) -> Text { @kinds.get(file) else "raw" }

pub fn Plan.setup(self) -> Setup {
  inputs = List.filled_by(@sizes.size, file => Input {
    name: name_of(file, @kind(file)),
    size: @sizes[file],
  })

  Setup { converter: "conv", joined_after: @joined_ms.map(ms => F64(ms) / 1000.0), inputs }
}

pub fn Plan.ms(self) -> Int { @workers.map(legs => legs.sum(leg => leg.ms)).max() else 0 }

pub fn Plan.truth_at(self, ms: Int) -> Truth {
  var places = List<Position>(), count = 0, input_read = 0
  for worker, legs in @workers {
    var into = ms
    for leg in legs {
      if into < 0 { break }
      place = Position { worker, leg, ms: min(into, leg.ms), kind: @kind(leg.file) }
      count += (place.offset() - leg.from) * leg.reads_per_byte
      if leg.file != other_file {
        input_read += place.offset() - leg.from
        if into < leg.ms { places.push(place) }
      }

      into -= leg.ms
    }
  }

  sample = Sample {
    at: F64(ms - (@joined_ms else 0)) / 1000.0,
    handles: places.map(place => {
      Handle { pid: place.worker, fd: 3, file: place.file(), offset: place.offset() }
    }),
    bytes_read: if @shows_count { count } else { none },
  }

  Truth { sample, places, input_read, left: (@ms() - ms) * 1ms }
}

// Watches it to its end, and calls `check` after each sample.
pub fn Plan.watch(self, check: fn(Gauge, Truth)) -> Gauge {
  from = @joined_ms else 0
  var gauge = Gauge.new(@setup(), @truth_at(from).sample)
  for ms in from + @sample_ms..@ms() by @sample_ms {
    truth = @truth_at(ms)
    gauge.observe(truth.sample)
    check(gauge, truth)
  }

  gauge.end_at(F64(@ms() - from) / 1000.0)
  gauge
}
