import ./forecast { Knowledge }
import ./foretold { passes_learned }
import ./gauge { Gauge }
import ./planned { Leg, Plan, other_file }
import ./report
import ./samples { Sample }

const recording = 1_000_000_000

// Each worker reads its own part of every file, and takes so long over it.
fn splitting(files: Size, worker_ms: [Int], passes: Size = 1) -> Plan {
  workers = List.filled_by(worker_ms.size, worker => {
    List.filled_by(files * passes, turn => Leg {
      file: turn % files,
      ms: worker_ms[worker],
      from: worker * recording / worker_ms.size,
      to: (worker + 1) * recording / worker_ms.size,
      pass: turn / files + 1,
    })
  })

  Plan { sizes: List.filled(files, recording), workers, shows_count: true }
}

// The figure in a report's row.
fn percent_in(row: report.Row) -> Int {
  row.text.cut('%').0.words().last()?.to_int() else panic("the row has no figure")
}

fn finish(gauge: Gauge, passes: Size) -> forecast.Wait? {
  outlook = forecast.forecast(gauge, gauge.progress([]), Knowledge { told: passes })
  if outlook is :finish(wait) { wait } else { none }
}

test "four workers that each read a quarter of each file are added up" {
  _ = Plan { ..splitting(4, [250_000; 4]), sample_ms: 5000 }.watch((gauge, truth) => {
    if gauge.now < 80.0 { return }
    rows = report.describe("conv", gauge, Knowledge { told: 1 }, none).rows
    expect (percent_in(rows[0]) - truth.input_read % recording * 100 / recording).abs() <= 1
    expect rows[1].text == "1 of 1, as you gave"
    expect (percent_in(rows[2]) - truth.input_read * 25 / recording).abs() <= 1
    expect finish(gauge, 1) is some(wait) and wait.shortest <= truth.left <= wait.longest
  })
}

type Files = Int where 1 <= it <= 3
type Passes = Int where 1 <= it <= 3
type Ms = Int where 5000 <= it <= 15_000
type Workers = List<Ms> where 2 <= it.size <= 20

// What a worker does once it has read its part of a file.
type Afterward = goes_on | waits_closed | waits_open

data Habits { afterward: Afterward, opens_at_header: Bool = false, hops: Bool = false }

fn with_habits(take plan: Plan, habits: Habits) -> Plan {
  slowest = plan.workers.map(legs => legs[0].ms).max() else 0
  for edit legs in plan.workers {
    legs = legs.flat_map(leg => {
      look = Leg { ..leg, ms: 800, from: 0, to: 4096 }
      middle = (leg.from + leg.to) / 2
      var visit = List<Leg>()
      if habits.opens_at_header { visit.push(look) }
      visit.push(Leg { ..leg, ms: leg.ms / 2, to: middle })
      if habits.hops { visit.push(look) }
      visit.push(Leg { ..leg, ms: leg.ms - leg.ms / 2, from: middle })
      if leg.ms < slowest and habits.afterward is not :goes_on {
        file = if habits.afterward is :waits_open { leg.file } else { other_file }
        visit.push(Leg { ..leg, file, ms: slowest - leg.ms, from: leg.to })
      }

      visit
    })
  }

  plan
}

// What the workers have read of a file in one pass, this long into the plan.
fn read_of(plan: Plan, file: Int, pass: Int, ms: Int) -> Int {
  plan.workers.sum(legs => {
    var into = ms, read = 0
    for leg in legs {
      if leg.file == file and leg.pass == pass {
        read += (leg.to - leg.from) * into.clamp(0, leg.ms) / leg.ms
      }

      into -= leg.ms
    }

    read
  })
}

fn check_sums(files: Files, workers: Workers, passes: Passes, habits: Habits) {
  plan = with_habits(splitting(files, workers.map(ms => ms), passes), habits)

  // Each worker's first and last steps in a file fall between samples. And reading a header again
  // isn't counted until it's known not to be a hop.
  steps = workers.sum(ms => recording / workers.size * 250 / ms)
  unseen = 3 * steps * files + (if passes > 1 { recording / 16 } else { 0 })
  watched = plan.watch((gauge, truth) => {
    name = gauge.tracker.current else panic("a file is open")
    file = name.cut('.').0.to_int() else panic("files are numbered")
    place = gauge.place(name)
    expect place.offset <= read_of(plan, file, place.pass, plan.ms() - truth.left.ms())

    progress = gauge.progress([]) else return
    expect progress.done.low <= F64(truth.input_read)
    expect progress.done.high >= F64(truth.input_read - unseen)
    expect progress.pass <= passes
  })

  expect passes_learned(watched) == passes
}

test "however workers split files, they're shown as what they've read and never as more" (
  files: Files,
  workers: Workers,
  passes: Passes,
  habits: Habits,
) {
  check_sums(files, workers, passes, habits)
}

test "a worker's pass isn't taken from a header that another is reading" {
  habits = Habits { afterward: :goes_on, opens_at_header: true, hops: true }
  check_sums(1, [8858, 8180, 5000, 6876, 8251, 5034, 6001], 3, habits)
  check_sums(1, [5000, 5000, 13_122, 9018, 11_811, 12_166], 3, Habits { ..habits, hops: false })
  check_sums(2, [12_817, 5000], 3, Habits { ..habits, hops: false })
}

test "a quick worker may be files or passes ahead of the others" {
  check_sums(3, [5000, 7125, 7126], 1, Habits { afterward: :goes_on })
  check_sums(3, [5000, 13_126], 2, Habits { afterward: :goes_on })
  check_sums(1, [5000, 11_031, 11_075], 3, Habits { afterward: :goes_on })
}

test "a range waits for the slowest of a file's workers" (
  files: Files,
  workers: Workers,
  passes: Passes,
  habits: Habits,
) {
  plan = with_habits(splitting(files, workers.map(ms => ms), passes), habits)
  _ = plan.watch((gauge, truth) => {
    if gauge.progress([]) is none { return }
    for place in truth.places {
      if place.ms < 1000 or place.leg.from == place.leg.to { continue }  // It has no pace.
      part = recording / workers.size
      left_ms = ((place.worker + 1) * part - place.offset()) * workers[place.worker] / part
      expect finish(gauge, passes) is some(wait) and wait.longest >= left_ms * 1ms
    }
  })
}

test "with one slow worker, the range holds the end and is still of use" {
  _ = splitting(1, [20_000, 100_000, 20_000, 20_000]).watch((gauge, truth) => {
    if gauge.now < 5.0 { return }
    expect finish(gauge, 1) is some(wait)
      and wait.shortest <= truth.left <= wait.longest <= truth.left * 2 + 3s
  })
}

test "a worker that began alone is added to the others once they've begun" {
  var plan = splitting(2, [40_000; 4])
  late_ms = each(500, 5000, 15_000, 30_000)
  for edit legs in plan.workers[..3] {
    legs.insert(0, Leg { file: other_file, ms: late_ms, to: 0 })
  }

  watched = plan.watch((gauge, truth) => {
    if 1000.0 * gauge.now < F64(late_ms + 2000) { return }
    progress = gauge.progress([]) else panic("none")
    expect progress.pass == 1 and 0.0 <= F64(truth.input_read) - progress.done.low <= 1e7

    // Its reading is counted in one step, so it's a while before there's a pace without that.
    if 1000.0 * gauge.now < F64(late_ms + 5000) { return }
    expect finish(gauge, 1) is some(wait) and truth.left <= wait.longest
  })

  expect passes_learned(watched) == 1
}

type Percent = Int where 1 <= it <= 70
type Team = Int where 2 <= it <= 8
type LagMs = Int where 0 <= it <= 300

fn check_joined(
  files: Files,
  team: Team,
  lag_ms: LagMs,
  passes: Passes,
  afterward: Afterward,
  percent: Percent,
) {
  worker_ms = List.filled_by(team, worker => 20_000 + worker % 3 * lag_ms)
  var plan = with_habits(splitting(files, worker_ms, passes), Habits { afterward })
  plan.joined_ms = plan.ms() * percent / 100

  // Nobody can know when a worker that has fallen behind will begin its next part.
  drift = if afterward is :goes_on { files * passes * lag_ms * 1ms } else { 0s }
  watched = plan.watch((gauge, truth) => {
    if gauge.now < 5.0 { return }
    progress = gauge.progress([]) else panic("none")
    expect (progress.done.middle() - F64(truth.input_read)).abs() <= 0.1 * F64(truth.input_read)

    // A pass has its own pace, and its first seconds have the workers' changeover in them.
    pass_ms = (plan.ms() - truth.left.ms()) % (plan.ms() / passes)
    if 3000 < pass_ms < plan.ms() / passes - 2 * drift.ms() - 1000 {
      expect finish(gauge, passes) is some(wait)
        and wait.shortest <= truth.left <= wait.longest + drift
    }
  })

  // A worker that had already left the file seems to be a pass short there, so the run looks
  // unfinished.
  learned = passes_learned(watched, :ended)
  has_any_left = plan.truth_at(plan.ms() * percent / 100).places.size < team
  expect learned == passes or (has_any_left and learned is none)
}

test "after an attach, split files still give the true end and number of passes" (
  files: Files,
  team: Team,
  lag_ms: LagMs,
  passes: Passes,
  afterward: Afterward,
  percent: Percent,
) {
  check_joined(files, team, lag_ms, passes, afterward, percent)
}

test "an attach just as the workers go back for another pass miscounts none" {
  check_joined(1, 3, 287, 3, :goes_on, 32)
  check_joined(1, 2, 203, 3, :goes_on, 33)
  check_joined(1, 4, 102, 3, :waits_closed, 33)
}

test "what a split file's workers read just before an attach isn't counted twice" {
  check_joined(1, 3, 228, 2, :waits_closed, 1)
}

test "a pass by one reader is another pass, before or after the workers'" {
  var plan = splitting(each(1, 2), [4250; 8])
  alone = List.filled_by(plan.sizes.size, file => Leg { file, ms: 5000, to: recording })
  if each(false, true) {
    plan.workers[0] += alone
  } else {
    for worker, edit legs in plan.workers {
      legs = alone.map(leg => if worker == 0 {
        leg
      } else {
        Leg { ..leg, file: other_file, to: 0 }
      }) + legs
    }
  }

  plan.sample_ms = each(190, 230, 250)
  expect passes_learned(plan.watch((_, _) => {})) == 2
}

test "a descriptor that only holds a file or looks into it changes nothing that's counted" {
  (from, to) =
    each((0, 0), (0, 1_000_000), (recording - 100, recording - 100), (600_000_000, 600_008_000))
  reading = [0, 1].map(file => Leg { file, ms: 20_000, to: recording })
  looking = reading.flat_map(leg => {
    ms = if from == 600_000_000 { 1000 } else { leg.ms - 1 }
    [Leg { ..leg, ms, from, to }, Leg { file: other_file, ms: leg.ms - ms, to: 0 }]
  })

  _ = Plan { sizes: [recording; 2], workers: [reading, looking] }.watch((gauge, truth) => {
    expect not gauge.tracker.has_splits
    if truth.places.all(place => place.leg.from != 600_000_000) {
      expect gauge.tracker.bytes_done == gauge.now * F64(recording / 20)
    }
  })
}

test "a quick reader that still holds the file doesn't vouch for its workers' seeks" {
  var plan =
    with_habits(splitting(1, [10_000; 4]), Habits { afterward: :goes_on, opens_at_header: true })
  for edit legs in plan.workers { legs.insert(0, Leg { file: other_file, ms: 2000, to: 0 }) }
  plan.workers.push([
    Leg { file: 0, ms: 1500, to: recording },
    Leg { file: 0, ms: 11_000, from: recording, to: recording },
  ])

  watched =
    plan.watch((gauge, truth) => { expect gauge.tracker.bytes_done <= F64(truth.input_read) })
  expect passes_learned(watched) == 2
}

type Descriptor = Int where 3 <= it <= 6
type Offset = Int where 0 <= it <= 1100
type Step = Int where 0 <= it <= 80

test "any descriptors can be reported on" (
  spells: [[(Descriptor, Offset, Step); 3]],
  is_joined: Bool,
) {
  var plan = Plan { sizes: [1000], workers: [] }, seen = List<Sample>()
  if is_joined { plan.joined_ms = 5000 }
  for open in spells {
    for steps in 0..4 {
      handles =
        open.map(((fd, from, step)) => Handle { fd, file: "000.raw", offset: from + steps * step })
      seen.push(Sample { at: F64(seen.size), handles, bytes_read: 100 * seen.size })
    }
  }

  var gauge = Gauge.new(plan.setup(), seen.first() else return)
  for sample in seen[1..] {
    gauge.observe(sample)
    rows = report.describe("conv", gauge, Knowledge { told: 2 }, none).rows
    expect not rows.any(row => row.text.contains("NaN") or row.text.contains(" -"))
  }
}
