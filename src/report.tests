import zone
import ./foretold { having_watched }
import ./made_up { Converter }
import ./planned { Leg, Plan }
import ./runs
import ./samples { Handle, Input, Sample, Setup }

fn rows(gauge: Gauge, known: Knowledge = Knowledge {}) -> List<Text> {
  describe("sonarconv", gauge, known, none).rows.map(row => "{row.label}: {row.text}")
}

const two_passes = Converter { seconds_per_file: [20, 20] }

test "a first run says that the number of passes is unknown" {
  expect rows(two_passes.watch(50)) == [
    "File: 2.raw, 52% of 1.0 MB",
    "Pass: 1 of an unknown number",
    "Read: [######..................] 25% of 1 pass over 10 files (10.0 MB)",
    "Finish: unknown without the number of passes. This pass ends in 2m to 3m. "
      + "Another pass at this pace would add 3m 18s.",
  ]
}

test "a known converter gets a finishing time, and its source" {
  known = having_watched([two_passes])
  expect rows(two_passes.watch(310, joined_after: 250), known)[1..] == [
    "Pass: about 2 of 2, as in 1 earlier run",
    "Read: [##################......] 77% of 2 passes over 10 files (10.0 MB)",
    "Finish: in 59s to 2m 10s",
    "Note: The work that it did before this watch began is an estimate.",
  ]

  three_passes = Converter { seconds_per_file: [20, 20, 20] }
  expect rows(three_passes.watch(450), known)[1]
    == "Pass: 3 of an unknown number, more than in earlier runs"
}

test "a retry is shown as that file's own pass" {
  legs = [0, 1, 2, 2, 3].map(file => Leg { file, ms: 5000, to: recording })
  _ = Plan { sizes: [recording; 10], workers: [legs] }.watch((gauge, _) => {
    if gauge.now != 17.5 { return }
    expect rows(gauge, Knowledge { told: 1 })[1..3] == [
      "Pass: 2 of this file alone. The run makes 1, as you gave",
      "Read: [########................] 35% of 1 pass over 10 files (1.0 GB)",
    ]
  })
}

test "a move back is shown as undecided" {
  expect rows(Converter { hop_every: 51 }.watch(50))[0]
    == "File: 2.raw, 47% of 1.0 MB (it has gone back: a hop, or a new pass?)"
}

test "offsets aren't blamed before there's been time to follow them" {
  expect not rows(two_passes.watch(1)).any(row => row.starts_with("Note"))
}

test "a report says when offsets reveal nothing" {
  note = "Note: Offsets reveal nothing: they hardly move, as happens with mmap or pread."
  expect rows(Converter { shows_offsets: false }.watch(50)).has(note)
  expect rows(Converter { shows_offsets: false, reads_per_byte: 0 }.watch(50)) == [
    "File: 2.raw (1.0 MB)",
    "Pass: unknown",
    "Finish: unknown. There's no progress to measure yet.",
    note,
  ]
}

const recording = 100_000_000

// Whether File shows this offset in a recording, with no question.
fn shows_offset(row: Str, offset: Size) -> Bool {
  row.ends_with(", {100 * offset / recording}% of 100.0 MB")
}

type Glance = Int where 10 <= it <= 100  // how far into the file it looks, as a percentage
type ReadingMs = Int where 4000 <= it <= 30_000

test "wherever a converter looks first, File shows where it is once it has read on" (
  glances: [Glance],
  ms: ReadingMs,
) {
  looks = glances.first_items(3).map(percent => {
    offset = recording / 100 * percent
    Leg { file: 1, ms: 250, from: offset, to: offset }
  })

  // Two looks that climb can't be told from reading, so each is nearer the start than the last.
  var legs: List<Leg> = [Leg { file: 0, ms: 5000, to: recording }]
  legs += looks.sorted_by(leg => -leg.from) + [Leg { file: 1, ms, to: recording }]
  _ = Plan { sizes: [recording; 2], workers: [legs] }.watch((gauge, truth) => {
    place = truth.places[0]
    if place.leg.file == 1 and place.ms > 0 { expect shows_offset(rows(gauge)[0], place.offset()) }
  })
}

fn pass_shown(gauge: Gauge) -> Int? {
  rows(gauge)[1].trim_prefix("Pass: ").trim_prefix("about ").cut(' ').0.to_int()
}

type Files = Int where 2 <= it <= 5
type Workers = Int where 1 <= it <= 3
type FileMs = Int where 3000 <= it <= 9000
type PassPaces = List<FileMs> where 2 <= it.size <= 3

test "once a pass over the folder is under way, every report is of that pass" (
  files_each: Files,
  workers: Workers,
  paces: PassPaces,
  retried: Files?,
  shows_count: Bool,
) {
  plan = Plan {
    shows_count,
    sizes: List.filled(files_each * workers, recording),
    workers: List.filled_by(workers, worker => {
      var legs = List<Leg>()
      for index, ms in paces {
        for turn in 0..files_each {
          leg = Leg { file: turn * workers + worker, ms, to: recording, pass: index + 1 }
          legs.push(leg)
          if index == 0 and retried == turn { legs.push(Leg { ..leg, pass: 2 }) }
        }
      }

      legs
    }),
  }

  _ = plan.watch((gauge, truth) => {
    place = truth.places[0]
    is_retry = retried == place.leg.file / workers
      and place.leg.pass == 2
      and gauge.now < F64(paces[0] * (files_each + 1)) / 1000.0
    is_first_move_back = place.leg.file == 0 or is_retry
    if is_first_move_back and (place.leg.pass == 1 or place.ms < place.leg.ms / 2) { return }
    expect pass_shown(gauge) == place.leg.pass
    expect rows(gauge)[0].contains(", {100 * place.offset() / recording}% of 100.0 MB")
    expect not rows(gauge)[0].contains("?")
  })
}

test "a converter that makes all its passes over one file before the next shows that file's" (
  files: Files,
  paces: PassPaces,
) {
  legs = List.filled_by(files * paces.size, index => {
    pass = index % paces.size
    Leg { file: index / paces.size, ms: paces[pass], to: recording, pass: pass + 1 }
  })

  _ = Plan { sizes: List.filled(files, recording), workers: [legs] }.watch((gauge, truth) => {
    place = truth.places[0]
    is_settled = place.leg.pass == 1 or place.ms >= place.leg.ms / 2
    if gauge.now > 3.0 and is_settled { expect pass_shown(gauge) == place.leg.pass }
  })
}

test "a worker that lags a pass behind the others doesn't add a pass" {
  small = recording / 100
  slow = [0, 1, 0, 1].map(file => Leg { file, ms: 9000, to: small })
  quick = [2, 3, 2, 3].map(file => Leg { file, ms: 3000, to: recording })
  plan = Plan { sizes: [small, small, recording, recording], workers: [slow, quick] }
  _ = plan.watch((gauge, _) => { expect (pass_shown(gauge) else 1) <= 2 })
}

type Four = Int where 0 <= it <= 3

test "after any order of reading, looking at headers never raises the pass" (
  readings: [Four],
  looks: [Four],
  shows_count: Bool,
) {
  var legs = readings.first_items(12).map(file => Leg { file, ms: 3000, to: recording })
  legs += looks.first_items(6).map(file => Leg { file, ms: 1500, to: 65_536 })

  var highest = 1
  _ = Plan { sizes: [recording; 4], workers: [legs], shows_count }.watch((gauge, truth) => {
    pass = pass_shown(gauge) else return
    if truth.places[0].leg.to == recording { highest = max(highest, pass) }
    expect pass <= highest
  })
}

type ManyFiles = Int where 4 <= it <= 12
type QuickMs = Int where 20 <= it <= 700
type LookMs = Int where 100 <= it <= 2000
type HeaderBytes = Int where 1 <= it <= recording / 17
type Percent = Int where 0 <= it <= 80

// Why a converter's pass has to be inferred.
type Handicap =
  | quick_files(percent: Percent, QuickMs)
  | all_quick(QuickMs)
  | joined(Percent, shows_count: Bool)

// Watches one pass, and then a look at each header.
fn check_last_looks(files: ManyFiles, handicap: Handicap, look_ms: LookMs, header: HeaderBytes) {
  var legs = List.filled_by(files, file => {
    ms = match handicap {
      :quick_files(percent, quick_ms) if 100 * file <= percent * files => Int(quick_ms)
      :all_quick(quick_ms) => Int(quick_ms)
      else => 5000
    }

    Leg { file, ms, to: recording }
  })

  legs += List.filled_by(files, file => Leg { file, ms: look_ms, to: header })
  var plan = Plan { sizes: List.filled(files, recording), workers: [legs], shows_count: true }
  if handicap is :joined(percent, shows_count) {
    plan.joined_ms = 50 * files * percent
    plan.shows_count = shows_count
  }

  var highest = 1
  _ = plan.watch((gauge, truth) => {
    pass = pass_shown(gauge) else return
    if truth.places[0].leg.to == recording { highest = max(highest, pass) }
    expect pass <= highest
  })
}

test "looking at headers never raises a pass that's inferred" (
  files: ManyFiles,
  handicap: Handicap,
  look_ms: LookMs,
  header: HeaderBytes,
) {
  check_last_looks(files, handicap, look_ms, header)
}

test "a look at the header of a file that went by quickly isn't pass 2" {
  check_last_looks(8, each(:quick_files(50, 200), :all_quick(200)), 1500, 4096)
}

test "quick looks at headers after an attach aren't pass 2" {
  check_last_looks(8, :joined(50, false), 500, 4096)
}

test "the count of bytes read from large headers isn't pass 2" {
  check_last_looks(12, :all_quick(400), 200, 5_000_000)
}

type Three = Int where 0 <= it <= 2
type Gap = F64 where 0.0 <= it <= 1e7
type Eighths = Int where 0 <= it <= 9

// Random offsets rarely amount to reading, so each step is a run of samples that climb.
data Step { file: Three, from: Eighths, samples: Eighths, gap: Gap, read: Size? }

fn report_on(sizes: [Size; 3], steps: [Step], joined_after: Gap?, told: runs.Passes?) {
  inputs = List.filled_by(3, file => Input { name: "{file}.kind{file / 2}", size: sizes[file] })
  setup = Setup { converter: "c", joined_after: joined_after.map(age => age), inputs }
  clock = WallClock { now: Moment.epoch(), local: zone.Zone.new_utc() }

  var known = Knowledge { told }
  for _ in 0..2 {
    var gauge = Gauge.new(setup, Sample { at: 0.0, bytes_read: steps.first()?.read })
    for step in steps.first_items(20) {
      input = inputs[step.file]
      for eighth in step.from..step.from + step.samples {
        handle = Handle { fd: 3, file: input.name, offset: min(input.size / 8 * eighth, 1 << 56) }
        bytes_read = step.read.map(read => read / 20 * eighth)
        gauge.observe(Sample { at: gauge.now + step.gap, handles: [handle], bytes_read })
        report = describe("c", gauge, known, clock)
        expect not report.rows.any(row => row.text.contains("NaN") or row.text.contains(" -"))
      }
    }

    if runs.learn(gauge, if joined_after is none { :succeeded } else { :ended }) is some(run) {
      known.runs.push(run)
    }
  }
}

test "any trace can be reported on and learned from" (
  sizes: [Size; 3],
  steps: [Step],
  joined_after: Gap?,
  told: runs.Passes?,
) {
  report_on(sizes, steps, joined_after, told)
}

test "a quick pass that ends while offsets are undecided gives no negative time" {
  steps = [
    Step { file: 0, from: 0, samples: 0, gap: 0.0, read: 0 },
    Step { file: 1, from: 0, samples: 4, gap: 0.0, read: none },
    Step { file: 1, from: 0, samples: 6, gap: 0.0, read: none },
    Step { file: 0, from: 3, samples: 2, gap: 0.0, read: none },
    Step { file: 1, from: 1, samples: 1, gap: 0.0, read: 720 },
    Step { file: 0, from: 2, samples: 5, gap: 1.0, read: none },
  ]

  report_on([40, 8, 0], steps, none, none)
}

test "rounding after a long gap gives no negative time" {
  steps = [
    Step { file: 0, from: 2, samples: 7, gap: 1e-9, read: none },
    Step { file: 0, from: 4, samples: 6, gap: 8_230_116.0, read: none },
    Step { file: 2, from: 0, samples: 2, gap: 9_128_806.0, read: none },
  ]

  report_on([8, 0, 3992], steps, none, none)
}
