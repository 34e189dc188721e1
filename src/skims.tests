import ./forecast { Knowledge }
import ./gauge { Gauge }
import ./planned { Leg, Plan }
import ./runs

const recording = 100_000_000

type Order = folder_first | each_first

// One worker skims every recording, and converts it.
fn skimming(files: Size, skim_ms: Int, convert_ms: Int, order: Order) -> List<Leg> {
  List.filled_by(2 * files, index => {
    (file, pass) = match order {
      :folder_first => (index % files, index / files + 1)
      :each_first => (index / 2, index % 2 + 1)
    }

    Leg { file, ms: if pass == 1 { skim_ms } else { convert_ms }, to: recording, pass }
  })
}

fn plan_of(files: Size, take legs: List<Leg>) -> Plan {
  Plan { sizes: List.filled(files, recording), workers: [legs], shows_count: true }
}

fn passes_learned(gauge: Gauge) -> Int? { (try (try runs.learn(gauge, :succeeded)).shape).passes }

test "a quick first pass stays counted" {
  order = each(Order.all)
  watched = plan_of(10, skimming(10, 200, 10_000, order)).watch((gauge, truth) => {
    if gauge.now < 43.0 { return }
    progress = gauge.progress([]) else panic("none")
    expect (progress.done.middle() - F64(truth.input_read)).abs() <= 0.04 * 2e9
    expect progress.pass == 2
    expect forecast.forecast(gauge, progress, Knowledge { told: 2 }) is :finish(wait)
      and wait.shortest <= truth.left <= wait.longest
  })

  expect passes_learned(watched) == 2
}
