import zone
import ./made_up { Converter }
import ./planned { Leg, Plan }
import ./runs
import ./samples { Handle, Input, Sample, Setup }

fn rows(gauge: Gauge, known: Knowledge = Knowledge {}) -> List<Text> {
  describe("sonarconv", gauge, known, none).rows.map(row => "{row.label}: {row.text}")
}

const two_passes = Converter { seconds_per_file: [20, 20] }

test "a first run says that the number of passes is unknown" {
  expect rows(two_passes.watch(50)) == [
    "File: 2.raw, 52% of 1.0 MB",
    "Pass: 1 of an unknown number",
    "Read: [######..................] 25% of 1 pass over 10 files (10.0 MB)",
    "Finish: unknown without the number of passes. This pass ends in 2m to 3m. "
      + "Another pass at this pace would add 3m 18s.",
  ]
}

test "a known converter gets a finishing time, and its source" {
  known = Knowledge {
    runs: [runs.learn(two_passes.watch(), :succeeded) else panic("it's learned")],
  }

  expect rows(two_passes.watch(310, joined_after: 250), known)[1..] == [
    "Pass: about 2 of 2, as in 1 earlier run",
    "Read: [##################......] 77% of 2 passes over 10 files (10.0 MB)",
    "Finish: in 59s to 2m 10s",
    "Note: The work that it did before this watch began is an estimate.",
  ]

  three_passes = Converter { seconds_per_file: [20, 20, 20] }
  expect rows(three_passes.watch(450), known)[1]
    == "Pass: 3 of an unknown number, more than in earlier runs"
}

test "a move back is shown as undecided" {
  expect rows(Converter { hop_every: 51 }.watch(50))[0]
    == "File: 2.raw, 47% of 1.0 MB (it has gone back: a hop, or a new pass?)"
}

test "offsets aren't blamed before there's been time to follow them" {
  expect not rows(two_passes.watch(1)).any(row => row.starts_with("Note"))
}

test "offsets that reveal nothing are said to" {
  note = "Note: Offsets reveal nothing: they hardly move, as happens with mmap or pread."
  expect rows(Converter { shows_offsets: false }.watch(50)).has(note)
  expect rows(Converter { shows_offsets: false, reads_per_byte: 0 }.watch(50)) == [
    "File: 2.raw (1.0 MB)",
    "Pass: unknown",
    "Finish: unknown. There's no progress to measure yet.",
    note,
  ]
}

const recording = 100_000_000

// Whether File shows this offset in a recording, with no question.
fn shows_offset(row: Str, offset: Size) -> Bool {
  row.ends_with(", {100 * offset / recording}% of 100.0 MB")
}

type Glance = Int where 10 <= it <= 100  // how far into the file it looks, as a percentage
type ReadingMs = Int where 4000 <= it <= 30_000

test "wherever a converter looks first, File shows where it is once it has read on" (
  glances: [Glance],
  ms: ReadingMs,
) {
  looks = glances.first_items(3).map(percent => {
    offset = recording / 100 * percent
    Leg { file: 1, ms: 250, from: offset, to: offset }
  })

  // Two looks that climb can't be told from reading, so each is nearer the start than the last.
  var legs: List<Leg> = [Leg { file: 0, ms: 5000, to: recording }]
  legs += looks.sorted_by(leg => -leg.from) + [Leg { file: 1, ms, to: recording }]
  _ = Plan { sizes: [recording; 2], workers: [legs] }.watch((gauge, truth) => {
    place = truth.places[0]
    if place.leg.file == 1 and place.ms > 0 { expect shows_offset(rows(gauge)[0], place.offset()) }
  })
}

type Three = Int where 0 <= it <= 2
type Gap = F64 where 0.0 <= it <= 1e7
type Eighths = Int where 0 <= it <= 9

// Random offsets rarely amount to reading, so each step is a run of samples that climb.
data Step { file: Three, from: Eighths, samples: Eighths, gap: Gap, read: Size? }

test "any trace can be reported on and learned from" (
  sizes: [Size; 3],
  steps: [Step],
  joined_after: Gap?,
  told: runs.Passes?,
) {
  inputs = List.filled_by(3, file => Input { name: "{file}.kind{file / 2}", size: sizes[file] })
  setup = Setup { converter: "c", joined_after: joined_after.map(age => age), inputs }
  clock = WallClock { now: Moment.epoch(), local: zone.Zone.new_utc() }

  var known = Knowledge { told }
  for _ in 0..2 {
    var gauge = Gauge.new(setup, Sample { at: 0.0, bytes_read: steps.first()?.read })
    for step in steps.first_items(20) {
      input = inputs[step.file]
      for eighth in step.from..step.from + step.samples {
        handle = Handle { fd: 3, file: input.name, offset: min(input.size / 8 * eighth, 1 << 56) }
        bytes_read = step.read.map(read => read / 20 * eighth)
        gauge.observe(Sample { at: gauge.now + step.gap, handles: [handle], bytes_read })
        report = describe("c", gauge, known, clock)
        expect not report.rows.any(row => row.text.contains("NaN") or row.text.contains(" -"))
      }
    }

    if runs.learn(gauge, if joined_after is none { :succeeded } else { :ended }) is some(run) {
      known.runs.push(run)
    }
  }
}
