// A converter for tests whose workers each follow a plan. It says what's really going on at each
// sample.
import ./gauge { Gauge }
import ./samples { Handle, Input, Sample, Setup }

// A worker moves through a file at a steady pace.
pub data Leg { file: Int, ms: Int, from: Size = 0, to: Size, pass: Int = 1 }

pub data Plan {
  sizes: List<Size>,
  workers: List<List<Leg>>,
  sample_ms: Int = 250,
  joined_ms: Int? = none,
}

// A worker is `ms` into a leg.
pub data Place { worker: Int, leg: Leg, ms: Int }

pub fn Place.file(self) -> Text { name_of(@leg.file) }
pub fn Place.offset(self) -> Size { @leg.from + (@leg.to - @leg.from) * @ms / @leg.ms }

pub data Truth { sample: Sample, places: List<Place>, left: Duration }

fn name_of(file: Int) -> Text { "{file.zero_pad(3)}.raw" }

pub fn Plan.setup(self) -> Setup {
  inputs = List.filled_by(@sizes.size, file => Input { name: name_of(file), size: @sizes[file] })
  Setup { converter: "conv", joined_after: @joined_ms.map(ms => F64(ms) / 1000.0), inputs }
}

pub fn Plan.ms(self) -> Int { @workers.map(legs => legs.sum(leg => leg.ms)).max() else 0 }

pub fn Plan.truth_at(self, ms: Int) -> Truth {
  var places = List<Place>()
  for worker, legs in @workers {
    var into = ms
    for leg in legs {
      if 0 <= into < leg.ms { places.push(Place { worker, leg, ms: into }) }
      into -= leg.ms
    }
  }

  handles = places.map(place => {
    Handle { pid: place.worker, fd: 3, file: name_of(place.leg.file), offset: place.offset() }
  })

  at = F64(ms - (@joined_ms else 0)) / 1000.0
  Truth { sample: Sample { at, handles }, places, left: (@ms() - ms) * 1ms }
}

// Watches it to its end, and calls `check` after each sample.
pub fn Plan.watch(self, check: fn(Gauge, Truth)) -> Gauge {
  from = @joined_ms else 0
  var gauge = Gauge.new(@setup(), @truth_at(from).sample)
  for ms in from + @sample_ms..@ms() by @sample_ms {
    truth = @truth_at(ms)
    gauge.observe(truth.sample)
    check(gauge, truth)
  }

  gauge.end_at(F64(@ms() - from) / 1000.0)
  gauge
}
