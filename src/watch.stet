// One watch over one conversion, wherever its samples come from.
import io
import ./doubt
import ./forecast { Knowledge }
import ./gauge { Gauge }
import ./history
import ./record { Sight }
import ./report
import ./runs { Passes, Run }
import ./samples { Ending, Sample, Setup }
import ./screen { Screen }
import ./wording { WallClock }

// What the user chose. With no `history`, earlier runs aren't used and this one isn't remembered.
// With no `interval`, one report is redrawn in place.
pub data Choices {
  passes: Passes?,
  name: Text?,
  interval: Duration?,
  is_brief: Bool,
  history: Path?,
}

pub type Watch {
  converter: Text,
  gauge: Gauge,
  known: Knowledge,
  screen: Screen,
  pub readonly history: Path?,
  pub readonly closing_lines: List<Text> = [],
}

pub fn Watch.new(setup: Setup, first: Sample, choices: Choices) -> Watch {
  claim result.history == choices.history

  converter = choices.name else setup.converter
  Watch {
    converter,
    gauge: Gauge.new(setup, first),
    known: Knowledge { told: choices.passes, runs: recall(choices.history, converter) },
    screen: Screen.new(choices.interval, choices.is_brief),
    history: choices.history,
  }
}

pub fn Watch.observe(edit self, sample: Sample, clock: WallClock?) {
  claim @history == old @history

  @gauge.observe(sample)
  @screen.update(sample.at, () => report.describe(@converter, @gauge, @known, clock))
}

pub fn Watch.sight(self) -> Sight {
  Sight {
    converter: @converter,
    at: @gauge.now,
    age: @gauge.age(),
    report: @screen.latest else report.opening(@converter, @gauge),
  }
}

// Prints a closing line, and keeps it for the watch's record.
pub fn Watch.say(edit self, line: Str) {
  Console.print(line)
  @closing_lines.push(line)
}

// Returns false if the run should have been remembered, and couldn't be.
pub fn Watch.finish(edit self, at: F64, ending: Ending) -> Bool {
  claim if ending is :failed | :still_running { history.remember never called }
  claim before io.update(file) { old @history == file }

  // What a run teaches is saved under its converter's name, or else the failure is reported.
  claim if @history is some(file) and runs.learn(@gauge, ending) is some(run) {
    history.remember(file, @converter, run) called
      and result == (history.remember(file, @converter, run) returned _)
  }

  @gauge.end_at(at)
  @say(report.last_words(@converter, @gauge, ending))

  file = @history else return true
  run = runs.learn(@gauge, ending) else {
    if ending is :succeeded | :ended { @say("Not remembered: {why_not_remembered(@gauge)}.") }

    return true
  }

  history.remember(file, @converter, run) catch e {
    Log.line("waitup: this run couldn't be remembered: {e}")
    @closing_lines.push("This run couldn't be remembered: {e}")
    return false
  }

  @say("Remembered: {history.summary(run)}.")
  true
}

fn why_not_remembered(gauge: Gauge) -> Str {
  if not doubt.ends_in_doubt(gauge) { return "a whole run wasn't seen" }
  "the number of passes is in doubt, since it may have read other kinds of file first"
}

// A watch is still of use without its history.
fn recall(file: Path?, converter: Str) -> List<Run> {
  remembered = history.load(file else return []) catch e {
    Log.line("waitup: going on without earlier runs: {e}")
    return []
  }

  remembered.runs_of(converter)
}
