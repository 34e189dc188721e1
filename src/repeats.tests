// What a remembered run foretells of another by the same converter.
import ./doubt
import ./forecast { Forecast, Knowledge, Wait }
import ./gauge { Gauge }
import ./planned { Leg, Plan, other_file }
import ./runs { Run }

fn silence(ms: Int) -> Leg { Leg { file: other_file, ms, to: 0 } }

fn taught_by(plan: Plan) -> Run {
  runs.learn(plan.watch((_, _) => {}), :succeeded) else panic("it was all watched")
}

fn outlook(gauge: Gauge, run: Run) -> Forecast {
  known = Knowledge { runs: [copy run] }
  forecast.forecast(gauge, doubt.progress(gauge, known), known)
}

// Expects a finishing range that holds the end, in every report. `check` is given each too.
fn check_ranges(plan: Plan, run: Run, check: fn(Wait, Duration)) {
  _ = plan.watch((gauge, truth) => {
    if gauge.now < 3.0 or gauge.now != gauge.now.floor() { return }
    (:finish(wait) | :finish_by_size(wait)) = outlook(gauge, run) else panic("it has a range")
    expect wait.shortest <= truth.left <= wait.longest
    check(wait, truth.left)
  })
}

type Files = Int where 2 <= it <= 12
type Megabytes = Int where 20 <= it <= 40
type LoadSeconds = Int where 1 <= it <= 10
type ComputeSeconds = Int where 5 <= it <= 150

// Loads each file and then computes, both for longer if it's larger. It may hold the file
// meanwhile.
fn loader(sizes: [Megabytes], load: Int, compute: Int, passes: Int, holds_file: Bool) -> Plan {
  var legs = List<Leg>()
  for _ in 0..passes {
    for file, megabytes in sizes {
      size = megabytes * 1_000_000
      legs.push(Leg { file, ms: 50 * load * megabytes, to: size })
      rest = silence(50 * compute * megabytes)
      legs.push(if holds_file { Leg { ..rest, file, from: size, to: size } } else { rest })
    }
  }

  Plan {
    sizes: sizes.map(megabytes => Size(megabytes * 1_000_000)),
    workers: [legs],
    sample_ms: 500,
    shows_count: true,
  }
}

// The late end may be twice what's left, and the time of one file more.
fn check_repeat(plan: Plan, run: Run) {
  slack = 2 * (plan.workers[0].map(leg => leg.ms).max() else 0) * 1ms + 5s
  check_ranges(plan, run, (wait, left) => { expect wait.longest <= left * 2 + slack })
}

test "a repeat has a close range that holds its end, however it loads and computes" (
  files: Files,
  sizes: [Megabytes; 3],
  load: LoadSeconds,
  compute: ComputeSeconds,
  is_twice: Bool,
  holds_file: Bool,
) {
  all_sizes = List.filled_by(files, file => sizes[file % 3])
  plan = loader(all_sizes, load, compute, if is_twice { 2 } else { 1 }, holds_file)
  check_repeat(plan, taught_by(plan))
}

test "so has one over more files than a remembered run's shape can show" {
  plan = loader(List.filled(each(60, 100), 20), 3, 70, 1, false)
  check_repeat(plan, taught_by(plan))
}
