// A converter that gets stuck is compared with a twin that only sleeps from that moment.
import ./forecast { Forecast, Knowledge }
import ./foretold { outlook, taught_by }
import ./gauge { Gauge }
import ./planned { Leg, Plan }
import ./samples { Handle, Sample }

const recording = 20_000_000

type Files = Int where 1 <= it <= 4
type Percent = Int where 30 <= it <= 99
type Reads = Int where 1 <= it <= 8
type Samples = Int where 1 <= it <= 40

// What a stuck converter does. It spends `samples` at each offset.
type Habit =
  | retry(Reads, samples: Samples)   // goes back over the last few blocks
  | reopen(Reads, samples: Samples)  // the same, but closes the file first
  | hop(Reads, samples: Samples)     // reads the header's first blocks, and returns
  | tour(samples: Samples)           // looks at the header and at the index, returning each time
  | sleep_loop(samples: Samples)     // starts one child after another, and each inherits the file

const block = 4096

// The descriptors that it has, this many samples after it got stuck at `spot`.
fn Habit.handles(self, spot: Handle, tick: Int) -> List<Handle> {
  places: List<Int> = [0, spot.offset, recording - block]
  (offsets, samples) = match self {
    :retry(reads, samples) | :reopen(reads, samples) =>
      (List.filled_by(reads, read => spot.offset - (reads - read) * block), samples)
    // One that creeps on through a header for a minute can't be told from a slow pass.
    :hop(reads, samples) =>
      (List.filled_by(min(reads, 200 / samples), read => read * block), samples)
    :tour(samples) => (places, samples)
    :sleep_loop(samples) => return [copy spot, Handle { ..spot, pid: 100 + tick / samples }]
  }

  // It waits where it is, and then goes round quickly, unless it's slow throughout.
  turn = if samples % 2 == 0 {
    tick % (samples + offsets.size) - samples
  } else {
    tick / samples % (offsets.size + 1) - 1
  }

  if turn == 0 and self is :reopen(_, _) { return [] }
  [Handle { ..spot, offset: offsets.get(turn) else spot.offset }]
}

// A tour at that speed would look just like skimming the file.
fn Habit.may_race(self) -> Bool { self is :retry(_, 1) | :reopen(_, 1) | :hop(_, 1) }

// How it reads before that.
type Style = steady | small_files | pread

fn plan_of(files: Files, style: Style, passes: Int) -> Plan {
  (count, ms) = if style is :small_files { (20 * files, 600) } else { (files, 10_000) }
  legs = List.filled_by(passes * count, index => Leg { file: index % count, ms, to: recording })
  Plan { sizes: List.filled(count, recording), workers: [legs], shows_count: true }
}

fn has_range(given: Forecast) -> Bool { given is :finish(_) | :finish_by_size(_) | :pass_end(_, _) }

type Background = nothing_known | told_passes | earlier_run

// How its count of bytes read rises meanwhile, as it may if it retries without a pause.
type Count = missing | slow | racing

fn check_twins(
  files: Files,
  style: Style,
  passes: Int,
  percent: Percent,
  habit: Habit,
  count: Count,
  background: Background,
) {
  plan = Plan { ..plan_of(files, style, passes), shows_count: count is not :missing }
  known = match background {
    :nothing_known => Knowledge {}
    :told_passes => Knowledge { told: passes }
    :earlier_run => Knowledge { runs: [taught_by(plan)].filter_map(run => run) }
  }

  var last = plan.truth_at(0).sample
  var silent = Gauge.new(plan.setup(), last), ms = 0
  while ms < plan.ms() * percent / 100 - 250 or last.handles[0].offset < recording / 4 {
    ms += 250
    last = plan.truth_at(ms).sample
    var shown = copy last
    if style is :pread { shown.handles[0].offset = 0 }
    silent.observe(shown)
  }

  spot = Handle {
    ..last.handles[0],
    offset: if style is :pread { 0 } else { last.handles[0].offset },
  }

  // Closing a file near its end, or stepping to an index that's near, is taken for reading on. So
  // both twins do that once.
  if style is not :pread and habit is :reopen(_, _) | :tour(_) {
    index = Handle { ..spot, offset: recording - block }
    silent.observe(Sample { ..last, handles: if habit is :tour(_) { [index] } else { [] } })
    silent.observe(last)
  }

  // So is a first look at the header of a file that it was never seen to begin.
  if style is :small_files and habit is :hop(reads, _) {
    silent.observe(Sample { ..last, handles: [Handle { ..spot, offset: reads * block }] })
    silent.observe(last)
  }

  // Where offsets never move, only a slow retry can be told from reading.
  is_racing = count is :racing and habit.may_race() and style is not :pread
  rise = if is_racing { 5 * recording } else { block / 2 }
  var stuck = copy silent
  for tick in 1..=600 {
    at = last.at + F64(tick) / 4.0
    silent.observe(Sample { at, handles: [copy spot], bytes_read: last.bytes_read })

    is_hidden = style is :pread and habit is not :sleep_loop(_)
    handles = if is_hidden { [copy spot] } else { habit.handles(spot, tick) }
    stuck.observe(Sample {
      at,
      handles,
      bytes_read: last.bytes_read.map(read => read + tick * rise),
    })

    // Among small files, the first moments of a race can't be told from more quick reading.
    if tick <= (if is_racing and style is :small_files { 248 } else { 240 }) or tick % 4 != 1 {
      continue
    }

    (expected, given) = (outlook(silent, known), outlook(stuck, known))

    // Its retries may add enough to the count for all of the input to seem read.
    seems_read = style is :pread and given is :closing | :between_passes
    if expected is :stalled { expect given is :stalled or seems_read }
    if not has_range(expected) { expect not has_range(given) }
  }
}

test "going over the same spot gets no range once silence wouldn't, and is as soon called stalled" (
  files: Files,
  style: Style,
  is_twice: Bool,
  percent: Percent,
  habit: Habit,
  count: Count,
  background: Background,
) {
  check_twins(files, style, if is_twice { 2 } else { 1 }, percent, habit, count, background)
}

test "a converter that was stuck before it was attached to gets no range" (
  habit: Habit,
  count: Count,
) {
  offset = if habit is :sleep_loop(_) { each(0, recording / 2) } else { recording / 2 }
  spot = Handle { fd: 3, file: "001.raw", offset }
  rise = if count is :racing and habit.may_race() { 5 * recording } else { block / 2 }

  setup = Plan { ..plan_of(4, :steady, 1), joined_ms: 600_000 }.setup()
  var gauge = Gauge.new(setup, Sample { at: 0.0, handles: [copy spot], bytes_read: 2 * recording })
  for tick in 1..=600 {
    bytes_read: Size? = if count is :missing { none } else { 2 * recording + tick * rise }
    gauge.observe(Sample { at: F64(tick) / 4.0, handles: habit.handles(spot, tick), bytes_read })

    // Its first look at the header is new to this watch, and may take a minute.
    if tick > (if habit is :hop(_, _) { 490 } else { 280 }) {
      expect not has_range(outlook(gauge, Knowledge { told: 1 }))
    }
  }
}

type Slowness = Int where 1 <= it <= 40
type Fifths = Int where 1 <= it <= 4
type HopEvery = Int where 4 <= it <= 20

// Reads a file, and then part of it again for five minutes, perhaps hopping to its header.
fn check_rereading(from: Size, length: Size, step: Int, hop_every: HopEvery?) {
  var gauge = plan_of(1, :steady, 1).watch((_, _) => {})
  for tick in 0..1200 {
    is_hopping = hop_every is some(period) and (tick + 1) % period == 0
    offset = if is_hopping { 512 } else { from + tick * step % length }
    gauge.observe(Sample {
      at: 10.0 + F64(tick) / 4.0,
      handles: [Handle { fd: 3, file: "000.raw", offset }],
    })

    expect gauge.progress([])?.is_stalled == false
  }
}

test "another pass is progress, even if it spends minutes where a header could be" (
  slowness: Slowness,
  hop_every: HopEvery?,
) {
  check_rereading(0, recording, 16_000 / slowness, hop_every)
}

test "reading a large stretch again is progress, slowly or over and over" (
  start: Fifths,
  slowness: Slowness,
  hop_every: HopEvery?,
) {
  step = 1_000_000 / (slowness * slowness)
  check_rereading(start * recording / 5, recording / 5, step, hop_every)
}

test "another pass that maps each file is progress" {
  var plan = plan_of(4, :steady, 1)
  plan.workers[0] += List.filled_by(4, file => Leg { file, ms: 50_000, to: 0 })
  _ = plan.watch((gauge, _) => { expect gauge.progress([])?.is_stalled != true })
}

test "passes over a few small files are progress, though they're always seen at the same offsets" {
  files = each(2, 3, 20)
  legs = List.filled_by(300, index => Leg { file: index % files, ms: 500, to: recording })
  plan = Plan { sizes: List.filled(files, recording), workers: [legs], shows_count: true }
  _ = plan.watch((gauge, _) => { expect gauge.progress([])?.is_stalled != true })
}

test "a retry is stalled when workers split the file, or each has its own" {
  is_split = each(true, false)
  var gauge = Gauge.new(plan_of(4, :steady, 1).setup(), Sample { at: 0.0 })
  for tick in 1..=400 {
    handles = List.filled_by(4, pid => {
      (file, start) = if is_split { (0, pid * recording / 4) } else { (pid, 0) }
      retried = if tick > 40 { (tick + pid) % 3 * block } else { 0 }
      Handle { pid, fd: 3, file: "00{file}.raw", offset: start + min(tick, 40) * 50_000 - retried }
    })

    gauge.observe(Sample { at: F64(tick) / 4.0, handles })
    expect (outlook(gauge, Knowledge { told: 1 }) is :stalled) == (tick > 280)
  }
}
