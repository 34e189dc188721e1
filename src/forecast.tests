import ./doubt
import ./foretold { check_ranges, having_watched, knowing, passes_learned, range_shown, taught_by }
import ./made_up { Converter }
import ./planned { Leg, Plan }
import ./runs
import ./samples { Ending, Sample }

fn forecast_at(
  converter: Converter,
  age: Size,
  known: Knowledge,
  joined_after: Size? = none,
) -> Forecast {
  gauge = converter.watch(age, joined_after)
  forecast(gauge, gauge.progress(known.kinds()), known)
}

// Whether the range holds the truth, and is narrow enough to be of use.
fn Wait.is_good(self, seconds: Int, widest: Int = 2) -> Bool {
  @shortest <= (seconds + 1) * 1s
    and (seconds - 1) * 1s <= @longest
    and @longest <= @shortest * widest + 3s
}

const two_passes = Converter { seconds_per_file: [10, 40], closing_seconds: 100 }

test "on a first run, only the end of this pass is estimated" {
  expect forecast_at(two_passes, 50, Knowledge {}) is :pass_end(first, again)
    and first.is_good(50)
    and 95s < again < 105s
  expect forecast_at(two_passes, 200, Knowledge {}) is :pass_end(second, _) and second.is_good(300)
  expect forecast_at(two_passes, 520, Knowledge {}) == :between_passes
}

test "an earlier run foretells a slow second pass and the closing work, on more files" {
  known = having_watched([Converter { ..two_passes, files: 5, closing_seconds: 50 }])
  age = each(30, 90, 130, 400, 520)

  // The closing work may also take just 50 seconds again, which moves only the early end.
  expect forecast_at(two_passes, age, known) is :finish(wait)
    and Wait { ..wait, shortest: wait.shortest + 50s }.is_good(600 - age)
    and wait.shortest <= (550 - age) * 1s
}

test "a number of passes can be given" {
  converter = Converter { seconds_per_file: [20, 20, 20] }
  expect forecast_at(converter, 100, Knowledge { told: 3 }) is :finish(wait) and wait.is_good(500)
  expect forecast_at(converter, 500, Knowledge { told: 2 }) is :pass_end(_, _)
}

test "runs that disagree widen the range, until this run rules one out" {
  longer = Converter { seconds_per_file: [20, 20] }
  known = having_watched([Converter {}, longer])
  expect forecast_at(longer, 100, known) is :finish(wide)
    and wide.shortest < 100s
    and wide.longest > 300s
  expect forecast_at(longer, 300, known) is :finish(narrow) and narrow.is_good(100)
  expect forecast_at(Converter { seconds_per_file: [20, 20, 20] }, 450, known) is :pass_end(_, _)
}

test "when nothing shows, earlier runs are scaled by the input's size" {
  blind = Converter { shows_offsets: false, reads_per_byte: 0 }
  known = having_watched([Converter { ..blind, files: 5 }])
  expect forecast_at(blind, 50, Knowledge {}) == :unknown
  expect forecast_at(blind, 50, known) is :finish_by_size(wait) and wait.is_good(150, widest: 3)
  expect forecast_at(Converter { ..blind, closing_seconds: 200 }, 390, known) == :overdue
}

test "a converter that stops reading is stalled, or closing if it has read everything" {
  converter = Converter { closing_seconds: 100 }
  expect forecast_at(converter, 290, Knowledge { told: 2 }) == :stalled
  expect forecast_at(converter, 290, Knowledge { told: 1 }) == :closing
}

test "the time that it takes to believe a new pass doesn't slow the pace" {
  converter = Converter { files: 2, seconds_per_file: [32, 76, 56], is_file_by_file: true }
  expect forecast_at(converter, 36, having_watched([converter]), joined_after: 12) is :finish(wait)
    and wait.is_good(292, widest: 3)
}

test "a long recording among workers is waited for" {
  short = List.filled_by(3, worker => {
    List.filled_by(3, turn => Leg { file: 1 + 3 * turn + worker, ms: 500_000, to: 500_000_000 })
  })

  var plan = Plan { sizes: [4_000_000_000], workers: [], sample_ms: 25_000 }
  plan.sizes.grow_by(9, 500_000_000)
  plan.workers.push([Leg { file: 0, ms: 4_000_000, to: 4_000_000_000 }])
  plan.workers += short

  known = each(Knowledge { told: 1 }, Knowledge {})
  _ = plan.watch((gauge, truth) => {
    if gauge.now < 600.0 { return }
    expect range_shown(gauge, known) is some(wait)
      and wait.shortest <= truth.left <= wait.longest <= truth.left * 2
  })
}

type Files = Int where 1 <= it <= 6
type Pace = Int where 10 <= it <= 40
type Paces = List<Pace> where 1 <= it.size <= 3
type Percent = Int where 10 <= it <= 90
type Period = Int where 4 <= it <= 20

test "once a converter is known, the range holds the true end, whenever the watch began" (
  files: Files,
  paces: Paces,
  is_file_by_file: Bool,
  hop_every: Period?,
  percent: Percent,
  is_joined: Bool,
) {
  converter = Converter {
    files: files * 2,
    seconds_per_file: paces.map(pace => pace * 2),
    is_file_by_file,
    hop_every: hop_every.map(period => period),
  }

  length = converter.samples().size
  age = max(length * percent / 100, 20)
  joined_after: Size? = if is_joined { age / 3 } else { none }
  expect forecast_at(converter, age, having_watched([converter]), joined_after) is :finish(wait)
    and wait.shortest <= (length - age) * 1s <= wait.longest
}

type Megabytes = Int where 1 <= it <= 8000
type Ms = Int where 500 <= it <= 30_000
type Few<T> = List<T> where 1 <= it.size <= 3
type Background = nothing_known | told_passes | earlier_run

type HopMs = Int where 250 <= it <= 3000

// This far into each file, the converter goes back to its header for a while.
data Hop { percent: Percent, ms: HopMs }

fn hop_at(percent: Percent, ms: HopMs) -> Hop { Hop { percent, ms } }

fn with_hop(leg: Leg, hop: Hop?) -> List<Leg> {
  Hop { percent, ms } = hop else return [leg]
  before = leg.ms * percent / 100
  offset = leg.to * before / leg.ms
  [
    Leg { ..leg, ms: before, to: offset },
    Leg { ..leg, ms, to: 512 },
    Leg { ..leg, ms: leg.ms - before, from: offset },
  ]
}

fn check_late_ends(
  workers: Few<Few<(Megabytes, Ms)>>,
  passes: Passes,
  background: Background,
  hop: Hop?,
  joined_ms: Ms? = none,
  shows_count: Bool = false,
) {
  var plan = Plan { sizes: [], workers: [], joined_ms: joined_ms.map(ms => ms / 100), shows_count }
  for files in workers {
    legs = files.map(((megabytes, ms)) => {
      plan.sizes.push(megabytes * 1_000_000)
      Leg { file: plan.sizes.size - 1, ms, to: megabytes * 1_000_000 }
    })

    again: List<Leg> = if passes == 2 { legs.map(leg => Leg { ..leg, pass: 2 }) } else { [] }
    plan.workers.push((legs + again).flat_map(leg => with_hop(leg, hop)))
  }

  file_ms = workers.flat_map(files => files.map(((_, ms)) => ms))
  known = match background {
    :nothing_known => Knowledge {}
    :told_passes => Knowledge { told: passes }
    :earlier_run => having_watched([Converter { seconds_per_file: List.filled(passes, 5) }])
  }

  _ = plan.watch((gauge, truth) => {
    for place in truth.places {
      whole_ms = file_ms[place.leg.file]
      until_hop = whole_ms * (hop?.percent else 0) / 100
      is_hopping = place.leg.to == 512
      steady_ms = if is_hopping { until_hop - 250 } else { place.ms }
      if gauge.now < 0.5 or steady_ms < 500 { continue }  // It takes three samples to see a pace.
      if is_hopping and steady_ms - (plan.joined_ms else 0) < 500 { continue }
      done_ms = if is_hopping {
        until_hop
      } else if place.leg.from > 0 {
        until_hop + place.ms
      } else {
        place.ms
      }

      // A hop within one sample of a file's end can't be told from one after it.
      if is_hopping and whole_ms - done_ms <= 250 { continue }

      // With no number of passes, a forecast is of the pass that the file is known to be in. That
      // only lets off a file that really is being read again.
      judged = gauge.place(place.file())
      is_unconfirmed = place.leg.pass > gauge.tracker.sweep(place.file()).pass
      is_next_pass =
        place.leg.pass > judged.pass or (is_unconfirmed and judged.pass_in_doubt is not none)
      if is_next_pass and background is :nothing_known { continue }

      outlook = forecast(gauge, gauge.progress(known.kinds()), known)
      expect outlook is not :between_passes | :closing | :overdue
      if range_shown(gauge, known) is some(wait) {
        expect wait.longest >= (whole_ms - done_ms) * 1ms
      }
    }
  })
}

test "no forecast has it end before a file that's being read can" (
  workers: Few<Few<(Megabytes, Ms)>>,
  is_twice: Bool,
  joined_ms: Ms?,
  background: Background,
  shows_count: Bool,
  hop: Hop?,
) {
  check_late_ends(workers, if is_twice { 2 } else { 1 }, background, hop, joined_ms, shows_count)
}

test "a return from a hop isn't taken for a file's pace" {
  check_late_ends([[(2, 500)], [(1, 2510)]], 1, :told_passes, hop_at(10, 2501))
  check_late_ends([[(1, 2047), (1, 5694)], [(18, 2043)]], 2, :earlier_run, hop_at(15, 651))
  check_late_ends([[(1, 500), (13, 9572), (1, 3124)]], 2, :nothing_known, hop_at(11, 728))
}

test "a file's end comes no nearer during a hop" {
  check_late_ends([[(1, 500)], [(1, 7500)]], 1, :told_passes, hop_at(10, 1251))
  check_late_ends([[(1, 510), (1, 6800)]], 2, :told_passes, hop_at(84, 281), joined_ms: 12_300)
}

test "a pass that isn't believed yet keeps its pace through a hop" {
  check_late_ends([[(1, 751), (1, 8249)]], 2, :nothing_known, hop_at(10, 250))
  check_late_ends(
    [[(47, 26_684), (1, 12_031)], [(1, 500), (1, 500)]],
    2,
    :earlier_run,
    hop_at(10, 2034),
  )
  check_late_ends(
    [[(1, 8021), (1, 500)], [(1, 1645), (1, 2047)]],
    2,
    :told_passes,
    hop_at(10, 1740),
  )
}

test "with its passes known, a converter has a finishing time all along, and is remembered" (
  files: Files,
  paces: Paces,
  is_file_by_file: Bool,
  hop_every: Period?,
  is_told: Bool,
) {
  converter = Converter {
    files,
    seconds_per_file: paces.map(pace => pace),
    is_file_by_file,
    hop_every: hop_every.map(period => period),
  }

  learned = having_watched([converter])
  expect learned.runs.first()?.shape?.passes == paces.size

  known = if is_told { Knowledge { told: paces.size } } else { learned }
  samples = converter.samples()
  var gauge = converter.watch(until: 9)
  for sample in samples[10..] {
    gauge.observe(sample)
    expect forecast(gauge, gauge.progress(known.kinds()), known) is :finish(_)
  }
}

// Makes its passes over these files of a folder of ten.
fn passes_over(files: [Int], passes: Passes) -> Plan {
  legs = List.filled_by(passes * files.size, index => {
    Leg { file: files[index % files.size], ms: 20_000, to: 1_000_000 }
  })

  Plan { sizes: [1_000_000; 10], workers: [legs], sample_ms: 1000, shows_count: true }
}

test "a trial on three files of ten isn't remembered, though it reads them twice" {
  expect taught_by(passes_over([0, 1, 2], 2)) is none
}

test "a run that resumed partway doesn't make the next seem shorter" {
  known = knowing(taught_by(passes_over([4, 5, 6, 7, 8, 9], 1)))
  check_ranges(passes_over(List.filled_by(10, file => file), 1), known, :every_sample, (_, _) => {})
}

type FewPasses = Int where 1 <= it <= 3

test "a run over any half of the files or more foretells a whole one, and no other is remembered" (
  is_read: [Bool; 10],
  passes: FewPasses,
) {
  every_file = List.filled_by(10, file => Int(file))
  files = every_file.filter(file => is_read[file])
  taught = taught_by(passes_over(files, passes))

  // Exactly half may count as just under, since the last bytes are read after the last sample.
  if files.size != 5 { expect (taught is not none) == (files.size > 5) }
  if taught is none { return }
  check_ranges(passes_over(every_file, passes), knowing(taught), :every_sample, (_, _) => {})
}

test "files that went by unseen aren't taken to have been skipped" {
  var plan = passes_over(List.filled_by(10, file => file), 1)
  for edit leg in plan.workers[0][..4] { leg.ms = 1 }
  expect (taught_by(plan)?.input_bytes else 0.0) > 9.9e6
}

test "a retry of the last file isn't remembered as a pass over the folder" {
  expect taught_by(passes_over([0, 1, 2, 3, 4, 5, 6, 7, 8, 9, 9], 1))?.shape?.passes == 1
}

// Reads ten recordings, and a small navigation file after each of these.
fn with_navigation(after: [Int]) -> Plan {
  var plan = passes_over(List.filled_by(10, file => file), 1)
  plan.sizes.push(20_000)
  plan.workers[0] = plan.workers[0].flat_map(leg => {
    times = after.count(file => file == leg.file)
    [leg] + List.filled(times, Leg { file: 10, ms: 8000, to: 20_000 })
  })

  plan
}

test "ten readings of a navigation file aren't remembered as passes over the folder" {
  expect taught_by(with_navigation(List.filled_by(10, file => file)))?.shape?.passes == 1
}

test "however often one small file is read, the run isn't held to that many passes" (
  is_after: [Bool; 10],
) {
  plan = with_navigation(List.filled_by(10, file => Int(file)).filter(file => is_after[file]))
  expect taught_by(plan)?.shape?.passes == 1

  // Coming back to a file may be the start of pass 2, but not of any later one.
  _ = plan.watch((gauge, _) => { expect (gauge.progress([])?.least_passes else 1) <= 2 })
}

type Ten = Int where 0 <= it <= 9

test "a retry of any file but the first two leaves the finishing time in place" (retried: Ten) {
  var files = List.filled_by(12, file => Int(file))
  files.insert(retried + 2, retried + 2)
  plan = Plan { ..passes_over(files, 1), sizes: [1_000_000; 12] }
  _ = plan.watch((gauge, _) => {
    if gauge.now < 5.0 { return }
    expect forecast(gauge, gauge.progress([]), Knowledge { told: 1 }) is :finish(_) | :closing
  })
}

// Watches a converter whose offsets never move, with this count of bytes read at each second.
fn watch_count(files: Size, pace: Pace, count: fn(Int) -> Size, check: fn(Gauge)) -> Gauge {
  converter = Converter { files, seconds_per_file: [pace], shows_offsets: false }
  var gauge = Gauge.new(converter.setup(), Sample { at: 0.0, bytes_read: count(0) })
  for second, sample in converter.samples() {
    gauge.observe(Sample { ..sample, bytes_read: count(second) })
    check(gauge)
  }

  gauge
}

type MappedHeader = Int where 0 <= it <= 4096
type StartupBytes = Int where 0 <= it <= 50_000_000

fn check_mapping(files: Size, pace: Pace, header: MappedHeader, startup: StartupBytes) {
  ended = watch_count(
    files,
    pace,
    second => startup + header * second.ceil_div(pace),
    gauge => {
      expect forecast(gauge, gauge.progress([]), Knowledge { told: 1 }) == :unknown
    },
  )

  expect runs.learn(ended, :succeeded) is some(run) and run.shape is none
}

test "a converter that reads each header and maps the rest isn't timed by its headers" {
  check_mapping(10, 20, 128, 0)
}

// It reads ten files by pread, and hangs for ten minutes at `age`.
fn check_hang(age: Size) {
  converter = Converter { shows_offsets: false }
  var gauge = converter.watch(until: age)
  last = converter.samples()[age]
  for second in 1..=600 { gauge.observe(Sample { ..last, at: F64(age + second) }) }
  expect forecast(gauge, gauge.progress([]), having_watched([converter])) == :stalled
}

test "a converter that uses pread and hangs before halfway is stalled" { check_hang(80) }

test "a count of headers and startup alone is never progress" (
  files: Files,
  pace: Pace,
  header: MappedHeader,
  startup: StartupBytes,
) {
  check_mapping(2 * files, pace, header, startup)
}

test "a count that followed the work and then stops is a stall, wherever it stops" (at: Percent) {
  check_hang(2 * at)
}

// Watches ten files with these extensions, of a converter that's only known to read .raw files.
fn check_new_kinds(extension: fn(Int) -> Text) {
  converter = Converter {}
  known = having_watched([converter])
  var setup = converter.setup(), seen = converter.samples()
  for file, edit input in setup.inputs { input.name = "{file}.{extension(file)}" }
  for second, edit sample in seen { sample.handles[0].file = setup.inputs[second / 20].name }

  var gauge = Gauge.new(setup, seen[0])
  for second, sample in seen {
    gauge.observe(sample)
    expect range_shown(gauge, known) is some(wait) and wait.longest >= (199 - second) * 1s
  }
}

test "recordings whose names end in their times are all waited for, in a second season too" {
  check_new_kinds(file => "0801T0{file}")
}

test "the late end allows for every file, once it opens a kind that no earlier run did" (
  kinds: [Ten; 10],
) {
  check_new_kinds(file => "k{kinds[file]}")
}

// So many files with one extension, which the converter reads before its .raw files or never.
data Kind { files: Files, is_read: Bool }

// Joins the converter this far through the .raw files of one of its passes.
fn joined_after_kinds(
  others: [Kind],
  raw_files: Files,
  passes: FewPasses,
  joined_in: FewPasses,
  percent: Percent,
) -> Plan {
  var kinds = List<Text>(), files = List<Int>()
  for index, kind in others {
    for _ in 0..kind.files {
      if kind.is_read { files.push(kinds.size) }
      kinds.push("k{index}")
    }
  }

  files += List.filled_by(raw_files, file => kinds.size + file)
  Plan {
    ..passes_over(files, passes),
    sizes: List.filled(kinds.size + raw_files, 1_000_000),
    joined_ms: 20_000 * files.size * min(joined_in, passes) - 200 * (100 - percent) * raw_files,
    kinds,
  }
}

test "whatever kinds of file were read before an attach, no wrong number of passes is remembered" (
  others: Few<Kind>,
  raw_files: Files,
  passes: FewPasses,
  joined_in: FewPasses,
  percent: Percent,
  shows_count: Bool,
) {
  plan = Plan { ..joined_after_kinds(others, raw_files, passes, joined_in, percent), shows_count }
  ending = each(Ending.ended, :succeeded)
  learned = passes_learned(plan.watch((_, _) => {}), ending) else return

  // Only a trace has an exit status after an attach. It teaches the fewest passes that it may have
  // made.
  if ending is :succeeded { expect learned <= passes } else { expect learned == passes }
}

fn check_joined_ranges(plan: Plan, known: Knowledge) {
  _ = plan.watch((gauge, truth) => {
    progress = doubt.progress(gauge, known) else return
    expect not known.guides(progress.least_passes).is_empty()

    // In a later pass, kinds that it hasn't opened are only allowed for if they'd mean fewer
    // passes.
    if progress.doubt is none and progress.pass > 1 { return }
    expect forecast(gauge, progress, known) is :finish(wait)
      and wait.shortest <= truth.left <= wait.longest
  })
}

test "one pass over two kinds has its end in range, whether it was given or remembered" {
  plan = joined_after_kinds([Kind { files: 6, is_read: true }], 3, 1, 1, 16)
  earlier = knowing(taught_by(Plan { ..plan, joined_ms: none }))
  check_joined_ranges(plan, each(Knowledge { told: 1 }, earlier, having_watched([Converter {}])))
}

test "the true number of passes is used, and its range holds, whatever was read before an attach" (
  others: Few<Kind>,
  raw_files: Files,
  passes: FewPasses,
  joined_in: FewPasses,
  percent: Percent,
) {
  plan = joined_after_kinds(others, raw_files, passes, joined_in, percent)
  check_joined_ranges(plan, Knowledge { told: passes })
}

fn check_no_doubt(plan: Plan, passes: Passes) {
  watched = plan.watch((gauge, _) => { expect doubt.progress(gauge, Knowledge {})?.doubt is none })
  expect passes_learned(watched, :ended) == passes
}

test "passes that offsets showed aren't in doubt" {
  passes = each(2, 3)
  var plan = joined_after_kinds([Kind { files: 1, is_read: false }], 2, passes, 1, 40)
  plan.sizes[0] = 800_000
  check_no_doubt(plan, passes)
}

test "other kinds raise no doubt if they're tiny, or larger than all that has been read" {
  var plan = joined_after_kinds([Kind { files: 1, is_read: false }], 5, 3, 2, 30)
  plan.sizes[0] = each(2000, 200_000, 50_000_000)
  check_no_doubt(plan, 3)
}
