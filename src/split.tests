import ./forecast { Knowledge }
import ./gauge { Gauge }
import ./planned { Leg, Plan }
import ./report

const recording = 1_000_000_000

// Each worker reads its own part of every file, and takes so long over it.
fn splitting(files: Size, worker_ms: [Int], passes: Size = 1) -> Plan {
  part = recording / worker_ms.size
  workers = List.filled_by(worker_ms.size, worker => {
    List.filled_by(files * passes, turn => Leg {
      file: turn % files,
      ms: worker_ms[worker],
      from: worker * part,
      to: (worker + 1) * part,
      pass: turn / files + 1,
    })
  })

  Plan { sizes: List.filled(files, recording), workers, shows_count: true }
}

// The figure in a report's row.
fn percent_in(row: report.Row) -> Int {
  row.text.cut('%').0.words().last()?.to_int() else panic("the row has no figure")
}

fn finish(gauge: Gauge, passes: Size) -> forecast.Wait? {
  outlook = forecast.forecast(gauge, gauge.progress([]), Knowledge { told: passes })
  if outlook is :finish(wait) { wait } else { none }
}

test "four workers that each read a quarter of each file are added up" {
  _ = Plan { ..splitting(4, [250_000; 4]), sample_ms: 5000 }.watch((gauge, truth) => {
    if gauge.now < 80.0 { return }
    rows = report.describe("conv", gauge, Knowledge { told: 1 }, none).rows
    expect (percent_in(rows[0]) - truth.input_read % recording * 100 / recording).abs() <= 1
    expect rows[1].text == "1 of 1, as you gave"
    expect (percent_in(rows[2]) - truth.input_read * 25 / recording).abs() <= 1
    expect finish(gauge, 1) is some(wait) and wait.shortest <= truth.left <= wait.longest
  })
}
