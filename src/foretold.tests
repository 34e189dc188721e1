// What a made-up run teaches, and what's then foretold of another.
import ./doubt
import ./forecast { Forecast, Knowledge, Wait }
import ./gauge { Gauge }
import ./made_up { Converter }
import ./planned { Plan }
import ./runs { Run }
import ./samples { Ending }

pub fn passes_learned(gauge: Gauge, ending: Ending = :succeeded) -> Int? {
  (try (try runs.learn(gauge, ending)).shape).passes
}

pub fn taught_by(plan: Plan) -> Run? {
  runs.learn(plan.watch((_, _) => {}), :succeeded)
}

// The test fails if nothing was taught.
pub fn knowing(take taught: Run?) -> Knowledge {
  Knowledge { runs: [taught else panic("it was all watched")] }
}

pub fn having_watched(converters: [Converter]) -> Knowledge {
  Knowledge {
    runs: converters.flat_map(converter => knowing(runs.learn(converter.watch(), :succeeded)).runs),
  }
}

// The forecast that a report would give.
pub fn outlook(gauge: Gauge, known: Knowledge) -> Forecast {
  forecast.forecast(gauge, doubt.progress(gauge, known), known)
}

// Its range, of whatever kind.
pub fn range_shown(gauge: Gauge, known: Knowledge) -> Wait? {
  match outlook(gauge, known) {
    :finish(wait) | :finish_by_size(wait) | :pass_end(wait, _) => wait
    :between_passes | :closing | :overdue | :stalled | :unknown => none
  }
}

// Reports come once a second after the first 3, and round their late ends up.
pub type Moments = every_sample | every_report

// Expects a finishing range that holds the end, at these moments. `check` is given each range too,
// with the time that's really left.
pub fn check_ranges(plan: Plan, known: Knowledge, moments: Moments, check: fn(Wait, Duration)) {
  _ = plan.watch((gauge, truth) => {
    is_reported = gauge.now >= 3.0 and gauge.now == gauge.now.floor()
    if moments is :every_report and not is_reported { return }

    (:finish(wait) | :finish_by_size(wait)) = outlook(gauge, known) else panic("it has a range")
    longest = if moments is :every_report { wait.longest.round_up(1s) } else { wait.longest }
    expect wait.shortest <= truth.left <= longest
    check(wait, truth.left)
  })
}
