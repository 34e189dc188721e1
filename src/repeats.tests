// What a remembered run foretells of another by the same converter.
import ./foretold { check_ranges, having_watched, knowing, outlook, taught_by }
import ./made_up { Converter }
import ./planned { Leg, Plan, other_file }
import ./runs { Run }

fn silence(ms: Int) -> Leg { Leg { file: other_file, ms, to: 0 } }

type Files = Int where 2 <= it <= 12
type Megabytes = Int where 20 <= it <= 40
type LoadSeconds = Int where 1 <= it <= 10
type ComputeSeconds = Int where 5 <= it <= 150

// Loads each file and then computes, both for longer if it's larger. It may hold the file
// meanwhile.
fn loader(sizes: [Megabytes], load: Int, compute: Int, passes: Int, holds_file: Bool) -> Plan {
  var legs = List<Leg>()
  for _ in 0..passes {
    for file, megabytes in sizes {
      size = megabytes * 1_000_000
      legs.push(Leg { file, ms: 50 * load * megabytes, to: size })
      if compute == 0 { continue }
      rest = silence(50 * compute * megabytes)
      legs.push(if holds_file { Leg { ..rest, file, from: size, to: size } } else { rest })
    }
  }

  Plan {
    sizes: sizes.map(megabytes => Size(megabytes * 1_000_000)),
    workers: [legs],
    sample_ms: 500,
    shows_count: true,
  }
}

// The late end may be twice what could be left. That's in doubt by one file's time, and by a tenth
// of the work where it goes by the count of bytes read.
fn check_repeat(plan: Plan, taught: Run?) {
  doubt_ms = (plan.workers[0].map(leg => leg.ms).max() else 0) + plan.ms() / 10
  check_ranges(plan, knowing(taught), :every_report, (wait, left) => {
    expect wait.longest <= (left + doubt_ms * 1ms) * 2 + 5s
  })
}

test "a repeat has a close range that holds its end, however it loads and computes" (
  files: Files,
  sizes: [Megabytes; 3],
  load: LoadSeconds,
  compute: ComputeSeconds,
  is_twice: Bool,
  holds_file: Bool,
  closing: ComputeSeconds?,
) {
  all_sizes = List.filled_by(files, file => sizes[file % 3])
  var plan = loader(all_sizes, load, compute, if is_twice { 2 } else { 1 }, holds_file)
  if closing is some(seconds) { plan.workers[0].push(silence(1000 * seconds)) }
  check_repeat(plan, taught_by(plan))
}

test "a repeat has a close range, over more files than a remembered run's shape can show" {
  plan = loader(List.filled(each(60, 100), 20), 3, 70, 1, false)
  check_repeat(plan, taught_by(plan))
}

test "a repeat has a close range, though its second pass is too quick to see all of" {
  plan = each(loader([21, 21], 1, 149, 2, true), loader([27, 23, 27, 27], 1, 27, 2, true))
  check_repeat(plan, taught_by(plan))
}

const four_files = loader([20; 4], 3, 40, 1, false)

test "a repeat of a run that an older waitup remembered has a close range" {
  plan = loader(List.filled(each(2, 4, 20), 20), each(3, 10), 40, 1, false)
  run = taught_by(plan) else panic("it was all watched")
  check_repeat(plan, Run {
    ..run,
    shape: run.shape.map(shape => runs.Shape { ..shape, pause: none }),
  })
}

test "a repeat that's attached to has its end in range, and so has one of a run that was" {
  joined = Plan { ..four_files, joined_ms: each(10_000, 42_000, 60_000) }
  check_ranges(joined, knowing(taught_by(four_files)), :every_report, (_, _) => {})
  check_ranges(four_files, knowing(taught_by(joined)), :every_report, (_, _) => {})
}

test "a silence that's much longer than the remembered one is a stall" {
  plan = loader([20; 4], 3, 200, 1, false)
  var stuck = copy plan
  stuck.workers[0][1] = silence(600_000)
  known = knowing(taught_by(plan))
  _ = stuck.watch((gauge, _) => {
    if gauge.now < 600.0 and not 300.0 < gauge.now < 305.0 {
      expect (outlook(gauge, known) is :stalled) == (gauge.now > 300.0)
    }
  })
}

test "a long silence where the remembered run had none is a stall" {
  steady = loader([20; 8], 5, 0, 1, false)
  var paused = copy steady, stuck = copy steady
  paused.workers[0].insert(6, silence(300_000))
  stuck.workers[0].insert(2, silence(300_000))
  known = knowing(taught_by(paused))
  _ = stuck.watch((gauge, _) => {
    if 71.0 < gauge.now < 300.0 { expect outlook(gauge, known) is :stalled }
  })
}

test "a run that's slower or quicker than the remembered one has its third silence in range" {
  plan = loader([20; 4], 4, 40, 1, false)
  load = each(2, 8)
  other = loader([20; 4], load, 10 * load, 1, false)
  known = knowing(taught_by(plan))
  _ = other.watch((gauge, truth) => {
    if truth.input_read != 60_000_000 or gauge.progress([])?.quiet_seconds == 0.0 { return }
    expect outlook(gauge, known) is :finish(wait) and wait.shortest <= truth.left <= wait.longest
  })
}

test "a steady converter teaches no pause, even if it hops, or is seldom sampled" {
  converter = Converter {
    seconds_per_file: [10, 40],
    closing_seconds: 100,
    hop_every: each(none, 4),
  }

  expect runs.learn(converter.watch(), :succeeded)?.shape?.pause == 0.0
  expect taught_by(Plan { ..loader([20; 4], 600, 0, 2, false), sample_ms: 60_000 })?.shape?.pause
    == 0.0
}

type TrialFiles = Int where 1 <= it <= 4
type RealFiles = Int where 8 <= it <= 40
type FileSeconds = Int where 3 <= it <= 8
type IdleSeconds = Int where it == 0 or 3 <= it <= 20

// Time before the first read or after the last. It may be that long for each file.
data Idle { seconds: IdleSeconds, grows: Bool }

fn Idle.legs(self, files: Int) -> List<Leg> {
  if @seconds == 0 {
    []
  } else {
    [silence(1000 * @seconds * (if @grows { files } else { 1 }))]
  }
}

fn with_ends(files: Size, paces: [FileSeconds], start: Idle, end: Idle) -> Plan {
  reading = paces.flat_map(seconds => {
    List.filled_by(files, file => Leg { file, ms: 1000 * seconds, to: 20_000_000 })
  })

  Plan {
    sizes: List.filled(files, 20_000_000),
    workers: [start.legs(files) + reading + end.legs(files)],
    shows_count: true,
  }
}

test "a run over another number of files has its end in range, whether its ends grow or not" (
  few: TrialFiles,
  many: RealFiles,
  is_smaller: Bool,
  pace: FileSeconds,
  second_pace: FileSeconds?,
  start: Idle,
  end: Idle,
) {
  if start.seconds == 0 and end.seconds == 0 { return }  // That's a steady converter.
  paces = [pace, second_pace].filter_map(seconds => seconds)
  (earlier, now) = if is_smaller { (Size(many), Size(few)) } else { (Size(few), Size(many)) }
  known = knowing(taught_by(with_ends(earlier, paces, start, end)))
  check_ranges(with_ends(now, paces, start, end), known, :every_report, (_, _) => {})
}

test "after a trial, a run whose offsets reveal nothing has its end in range" {
  trial = Converter {
    files: 1,
    closing_seconds: 40,
    shows_offsets: false,
    reads_per_byte: each(0, 1),
  }

  known = having_watched([trial])
  real = Converter { ..trial, files: 20, closing_seconds: each(40, 800) }
  samples = real.samples()
  var gauge = real.watch(until: 2)
  for sample in samples[3..] {
    gauge.observe(sample)
    left = (samples.size - sample.at.to_int_clamped(0, samples.size)) * 1s
    expect outlook(gauge, known) is :finish(wait) | :finish_by_size(wait)
      and wait.shortest <= left <= wait.longest
  }
}

test "after a trial with a long start and close, a run that loads and computes has its end in range" {
  fixed = silence(60_000)
  var trial = loader(List.filled(each(2, 4), 20), 3, 40, 1, false)
  var real = loader(List.filled(each(12, 30), 20), 3, 40, 1, false)
  trial.workers[0] = [fixed] + trial.workers[0] + [fixed]
  real.workers[0] = [fixed] + real.workers[0] + [fixed]
  check_ranges(real, knowing(taught_by(trial)), :every_report, (_, _) => {})
}

test "a steady converter's moments at each end widen nothing, whatever the size of the job" {
  none_at_all = Idle { seconds: 0, grows: false }
  run = taught_by(with_ends(4, [8], none_at_all, none_at_all)) else panic("it was all watched")
  expect run.growths(each(0.25, 1.0, 100.0) * run.input_bytes).is_empty()
}
