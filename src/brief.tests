import zone
import ./forecast { Knowledge }
import ./foretold { having_watched }
import ./gauge { Gauge }
import ./made_up { Converter }
import ./report { Row }
import ./runs
import ./wording { WallClock }

const two_passes = Converter { seconds_per_file: [20, 20] }
const mapped = Converter { shows_offsets: false, reads_per_byte: 0 }

fn clock() -> WallClock {
  WallClock { now: Moment.epoch() + 22h, local: zone.Zone.new_utc() }
}

fn line_for(gauge: Gauge, known: Knowledge = Knowledge {}, name: Str = "conv") -> Text {
  line(report.describe(name, gauge, known, clock()))
}

test "a line has the name, age, percentage and range, without the times of day" {
  rows = [
    ("File", "july/line-2648.raw, 85% of 100.0 MB, and 3 more open"),
    ("Pass", "about 2 of 2, as in 1 earlier run"),
    ("Read", "[#############...........] 56% of 2 passes over 20,000 files (2.0 TB)"),
    ("Finish", "in 7h 30m to 12h 20m, between Thu 05:30 and Thu 10:20"),
    ("Note", "The work that it did before this watch began is an estimate."),
  ].map(((label, text)) => Row { label, text })
  full = Report { title: "sonarconv has run for 6h 20m, in 5 processes", rows, topic: "finish" }
  expect line(full) == "sonarconv after 6h 20m: 56% read, done in 7h 30m to 12h 20m"
}

// These words are written out, since records have them whatever reports come to say.
test "a report in an existing record has its brief line, whatever its topic" {
  passes = "unknown without the number of passes."
  (topic, finish, words) = each(
    ("finish", "within 5s", "done within 5s"),
    (
      "by size",
      "in 1m to 2m, going only by earlier runs and the input's size",
      "done in 1m to 2m, going by earlier runs",
    ),
    ("pass", "{passes} This pass ends in 1m to 2m.", "finish unknown, this pass ends in 1m to 2m"),
    (
      "pass",
      "{passes} It will be through the folder within 5s.",
      "finish unknown, through the folder within 5s",
    ),
    ("between", "unknown.", "finish unknown, another pass may follow"),
    ("closing", "unknown.", "finish unknown, the rest can't be seen"),
    ("overdue", "unknown.", "finish unknown, taking longer than earlier runs"),
    (
      "stalled",
      "unknown. It has made no visible progress for 2m.",
      "finish unknown, no progress for 2m",
    ),
    ("unknown", "unknown.", "no progress to measure yet"),
    ("edited by hand", "within 5s", "no progress to measure yet"),
  )

  rows = [
    Row { label: "Read", text: "[##......................] 9% of 1 pass over 2 files (2.0 GB)" },
    Row { label: "Finish", text: finish },
    Row { label: "Note", text: "Offsets reveal nothing: they jump about." },
  ]
  expect line(Report { title: "conv has run for 3m", rows, topic })
    == "conv after 3m: 9% read, {words} (offsets reveal nothing)"
}

test "a name is kept whole, whatever it says" {
  name = each("a, b. c: 5%", "it has run for 2h", "Offsets reveal nothing", "")
  expect line_for(two_passes.watch(398), Knowledge { told: 2 }, name)
    == "{name} after 6m 38s: 99% read, done within 2s"
}

test "with the number of passes unknown, nothing is said to be done" {
  expect line_for(two_passes.watch(50))
    == "conv after 50s: 25% read, finish unknown, this pass ends in 2m to 3m"
  expect line_for(Converter { ..two_passes, is_file_by_file: true }.watch(150))
    == "conv after 2m 30s: 37% read, finish unknown, through the folder in 3m 30s to 5m"
  expect line_for(Converter { closing_seconds: 100 }.watch(290))
    == "conv after 4m 50s: 100% read, finish unknown, another pass may follow"
}

test "a line says why there's no range" {
  expect line(report.opening("conv", two_passes.watch(0)))
    == "conv after 0s: no progress to measure yet"
  expect line_for(Converter { closing_seconds: 100 }.watch(290), Knowledge { told: 1 })
    == "conv after 4m 50s: 100% read, finish unknown, the rest can't be seen"
  expect line_for(Converter { closing_seconds: 100 }.watch(290), Knowledge { told: 2 })
    == "conv after 4m 50s: 50% read, finish unknown, no progress for 1m 31s"
}

test "offsets that reveal nothing are said to, with a range or without" {
  lines = [
    line_for(Converter { shows_offsets: false }.watch(50), Knowledge { told: 1 }),
    line_for(mapped.watch(50)),
    line_for(mapped.watch(50), having_watched([mapped])),
    line_for(Converter { ..mapped, seconds_per_file: [40] }.watch(350), having_watched([mapped])),
  ]
  expect lines
    == [
      "conv after 50s: 23% read, done in 2m to 3m 30s",
      "conv after 50s: no progress to measure yet",
      "conv after 50s: done in 1m 40s to 3m 40s, going by earlier runs",
      "conv after 5m 50s: finish unknown, taking longer than earlier runs",
    ].map(words => "{words} (offsets reveal nothing)")
}

// The numbers in a text, with their units.
fn figures(text: Str) -> List<Str> {
  text.split_in(ascii_set(" ,.:")).filter(word => word.get(0)?.is_digit() == true)
}

type Files = Int where 1 <= it <= 4
type FileSeconds = Int where 1 <= it <= 60
type Paces = List<FileSeconds> where 1 <= it.size <= 3
type Few = Int where 0 <= it <= 2
type Pause = Int where 0 <= it <= 200

test "at every moment of a run, a line has just the full report's figures" (
  files: Files,
  paces: Paces,
  is_file_by_file: Bool,
  closing_seconds: Pause,
  shows_offsets: Bool,
  reads_per_byte: Few,
  told: Files?,
  is_known: Bool,
) {
  converter = Converter {
    files,
    seconds_per_file: paces.map(pace => Size(pace)),
    is_file_by_file,
    closing_seconds,
    shows_offsets,
    reads_per_byte,
  }

  var known = Knowledge { told: told.map(passes => passes) }
  if is_known and runs.learn(converter.watch(), :succeeded) is some(run) { known.runs.push(run) }
  seen = converter.samples()
  var gauge = Gauge.new(converter.setup(), seen[0])
  for sample in seen[1..] {
    gauge.observe(sample)

    // With no clock, a report has no times of day.
    full = report.describe("conv", gauge, known, none)
    var expected = figures(full.title).map(figure => copy figure), has_finish = false
    for Row { label, text } in full.rows {
      if label == "Read" { expected.push(figures(text)[0]) }
      if label == "Finish" {
        expected.extend(figures(text.cut_text("Another pass").0).map(figure => copy figure))
        has_finish = not text.starts_with("unknown")
      }
    }

    words = line_for(gauge, known)
    expect figures(words).join(" ") == expected.join(" ")
    expect words.contains("done") == has_finish
    expect words.contains("no progress to measure") == (full.topic == "unknown")
    expect words.contains("offsets reveal nothing") == (gauge.clarity() is not :clear | :too_soon)
  }
}

test "even a report that was edited by hand is one line" (full: Report) {
  expect not line(full).has_controls()
}
