// One watch over one conversion, wherever its samples come from.
import ./forecast { Knowledge }
import ./gauge { Gauge }
import ./report
import ./runs { Passes }
import ./samples { Ending, Sample, Setup }
import ./screen { Screen }
import ./wording { WallClock }

// What the user chose.
pub data Choices { passes: Passes?, interval: Duration }

pub type Watch { converter: Text, gauge: Gauge, known: Knowledge, screen: Screen }

pub fn Watch.new(setup: Setup, first: Sample, choices: Choices) -> Watch {
  Watch {
    converter: setup.converter,
    gauge: Gauge.new(setup, first),
    known: Knowledge { told: choices.passes },
    screen: Screen.new(choices.interval),
  }
}

pub fn Watch.observe(edit self, sample: Sample, clock: WallClock?) {
  @gauge.observe(sample)
  @screen.update(sample.at, () => report.describe(@converter, @gauge, @known, clock))
}

pub fn Watch.finish(edit self, at: F64, ending: Ending) {
  @gauge.end_at(at)
  Console.print(report.last_words(@converter, @gauge, ending))
}
