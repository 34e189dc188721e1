import ./made_up { Converter }
import ./samples { Handle }

// The progress when the converter is `age` seconds old.
fn progress_at(converter: Converter, age: Size, joined_after: Size? = none) -> Progress? {
  converter.watch(age, joined_after).progress([])
}

fn is_about(progress: Progress, megabytes: F64, within: F64) -> Bool {
  (progress.done.low / 1e6 - megabytes).abs() <= within
    and (progress.done.high / 1e6 - megabytes).abs() <= within
}

test "passes over the whole folder are counted" {
  progress =
    progress_at(Converter { seconds_per_file: [20, 20], hop_every: 7 }, 310) else panic("none")
  expect progress.basis == :offsets and is_about(progress, 15.5, 0.05)
  expect (progress.pass, progress.least_passes, progress.is_pass_counted) == (2, 2, true)
}

test "a converter that rereads each file makes that many passes, even while it's in a first" {
  converter = Converter { seconds_per_file: [20, 20, 20], is_file_by_file: true }
  progress = progress_at(converter, 430, joined_after: each(none, 290)) else panic("none")
  expect (progress.pass, progress.least_passes) == (1, 3)
}

test "the work before the watch began is judged from the count of bytes read" {
  converter = Converter { seconds_per_file: [20, 20], reads_per_byte: each(1, 3) }
  progress = progress_at(converter, 330, joined_after: 270) else panic("none")
  expect progress.done.low <= 16.5e6 <= progress.done.high and is_about(progress, 16.5, 1.0)
  expect (progress.pass, progress.is_pass_counted) == (2, false)
}

test "with no count of bytes read, the work before the watch is judged from the converter's age" {
  progress = progress_at(Converter { reads_per_byte: 0 }, 150, joined_after: 100) else panic("none")
  expect progress.done.low <= 7.5e6 <= progress.done.high and is_about(progress, 7.5, 1.5)
}

test "in a single file, the offset settles the work before the watch began" {
  converter = Converter { files: 1, seconds_per_file: [500, 500] }
  progress = progress_at(converter, 750, joined_after: 700) else panic("none")
  expect progress.pass == 2 and is_about(progress, 1.5, 0.002)
}

test "joining during a hop doesn't turn the ground already covered into pace" {
  converter = Converter { files: 1, seconds_per_file: [500], hop_every: 100 }
  progress = progress_at(converter, 360, joined_after: 299) else panic("none")
  pace = progress.over_watch[0]
  expect is_about(progress, 0.72, 0.002) and pace.bytes / pace.seconds == 2000.0
}

test "a file that ends before its offset is believed doesn't distort the head start" {
  converter = Converter { files: 2, seconds_per_file: [32, 76], hop_every: 4 }
  progress = progress_at(converter, 177, joined_after: 59) else panic("none")
  expect is_about(progress, 3.49, 0.15)
}

test "files that were merely held open on joining don't restart the measuring" {
  converter = Converter {}
  seen = converter.samples(10).map(sample => {
    held = [3, 4].map(file => Handle { fd: 10 + file, file: "{file}.raw", offset: 0 })
    Sample { ..sample, handles: sample.handles + held }
  })

  var gauge = Gauge.new(converter.setup(10), seen[0])
  for sample in seen[1..=80] { gauge.observe(sample) }
  expect gauge.progress([]) is some(progress) and progress.over_watch[0].seconds > 70.0
}

test "the count of bytes read stands in for offsets that don't move, or can't be followed" {
  converter =
    each(Converter { shows_offsets: false }, Converter { files: 100, seconds_per_file: [2] })
  progress = progress_at(converter, 100) else panic("none")
  expect progress.basis == :read_count
  expect is_about(progress, F64(converter.files) / 2.0, F64(converter.files) / 18.0)
}

test "there's no progress to report too soon, or when nothing shows any" {
  expect progress_at(Converter {}, 2) is none
  expect progress_at(Converter { shows_offsets: false, reads_per_byte: 0 }, 100) is none
}

test "a long silence is a stall" {
  converter = Converter { closing_seconds: 100 }
  expect progress_at(converter, 230)?.is_stalled == false
  expect progress_at(converter, 290)?.is_stalled == true
}

test "work that was done while the watcher was suspended is allowed for" {
  converter = Converter { files: 20 }
  var gauge = converter.watch(until: 100)
  for sample in converter.samples()[200..=250] { gauge.observe(sample) }
  expect gauge.progress([]) is some(progress) and progress.done.low <= 12.5e6 <= progress.done.high
}
