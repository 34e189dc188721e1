// Watches a real process until it ends, or until the watcher is told to quit.
import file_details
import io
import system
import tasks
import unix
import zone
import ./background
import ./keeper { Keeper }
import ./launch { Launched }
import ./procfs
import ./record { Closing, Sight }
import ./request { Preparation, Request, age_of }
import ./sampler { Sampler }
import ./samples { Ending, Sample, Seconds, Setup }
import ./trace { End }
import ./trace_file { TraceFile }
import ./watch { Watch }
import ./wording { WallClock }

const sample_interval = 250ms

// A converter with a great many descriptors is sampled less often, to leave the machine to it.
const rest_per_sampling_time = 10

// Helpers that the converter leaves behind may take this long to notice that it has gone.
const straggler_seconds = 2.0

type Session {
  source: Sampler,
  watch: Watch,
  keeping: Keeper,
  tracing: TraceFile,
  local: zone.Zone?,  // if it's unknown, waits are still given as lengths
  latest: Sample,
  rest: Duration = sample_interval,  // before the next sample
  exited_at: F64? = none,            // when the converter's exit status was first seen
}

// `root` is the converter's process, which was attached to unless it was `launched`. Returns what
// `Watch.finish` does.
pub fn follow(
  request: Request,
  take prepared: Preparation,
  converter: Str,
  root: procfs.Process,
  edit launched: Launched?,
) -> Bool {
  claim before io.update(file) { request.choices.history == file }
  claim before file_details.append(file) { (old prepared).tracing.file == file }

  // A watch is always finished, and with the ending that was found.
  claim before Watch.finish(_, _, given) {
    any ending returned found { found == given }
  }

  claim before Keeper.close(_, _, closing) {
    any ending returned found { found == closing.ending }
  }

  claim if succeeds {
    any Watch.finish returned is_kept { is_kept == result }
  }

  var session = Session.new(request, prepared, converter, root, is_attached: launched is none)
  session.open_record(is_background: request.starter is not none)
  session.sample_until_over(edit launched)

  end = session.judge_end(launched?.exit)
  is_saved = session.finish(end, launched?.failure(), request)
  session.close_record(end.ending)
  is_saved
}

// Takes the first sample. A watch that's told to quit still has to say what it leaves running, so
// that can't be canceled.
fn Session.new(
  request: Request,
  take prepared: Preparation,
  converter: Str,
  root: procfs.Process,
  is_attached: Bool,
) -> Session {
  claim if succeeds {
    result.watch.history == request.choices.history
      and (result.tracing.file is none or result.tracing.file == (old prepared).tracing.file)
  }

  Preparation { inputs, booking, tracing } = take prepared
  joined_after: Seconds? = if is_attached { age_of(root).float_seconds() } else { none }
  setup = Setup { converter, joined_after, inputs: inputs.inputs }
  keeping = request.keeper_for(booking, root)
  var source = Sampler.new(inputs, root)
  local = zone.local(system.time_zone()) catch _ { none }
  first = tasks.uncanceled(forever, () => source.sample())
  begun = tasks.uncanceled(forever, () => {
    claim result.history == request.choices.history

    Watch.new(setup, first, request.choices)
  })

  var session = Session { source, watch: begun, keeping, tracing, local, latest: first }
  session.tracing.add(:setup(setup))
  session.tracing.add(:sample(first))
  session
}

// A watch in the background is under way once it has a record.
fn Session.open_record(edit self, is_background: Bool) {
  tasks.uncanceled(forever, () => {
    @keeping.begin(sight(@watch, @source))
    if is_background {
      background.let_go(@keeping.number() else panic("it's refused if it has no record"))
    }
  })
}

fn Session.sample_until_over(edit self, edit launched: Launched?) {
  claim @watch.history == (old @watch).history
  claim @tracing.file is none or @tracing.file == (old @tracing).file

  loop {
    if edit launched is some(child) { child.rest(@rest) } else { _ = tasks.sleep(@rest) }
    if @exited_at is none and launched?.exit is not none { @exited_at = @source.now() }
    if launched?.failure() is not none { return }
    @take_sample()

    // A converter that exits just before a sample hasn't been waited for yet.
    is_over = @latest.processes == 0 and (launched is none or @exited_at is not none)
    if is_over or tasks.is_canceled() or @keeping.is_told_to_stop() { return }
  }
}

fn Session.take_sample(edit self) {
  claim @watch.history == (old @watch).history
  claim @tracing.file is none or @tracing.file == (old @tracing).file

  (before, second) = (time_worked(), @latest.at.floor())
  @latest = tasks.uncanceled(forever, () => @source.sample())
  @rest = max(sample_interval, (time_worked() - before) * rest_per_sampling_time)
  if @latest.processes == 0 { return }

  @tracing.add(:sample(copy @latest))
  @watch.observe(@latest, @local.map(local => WallClock { now: Clock.now(), local }))

  // That's as often as there's a new report.
  if @latest.at.floor() > second { @keeping.update(() => sight(@watch, @source)) }
}

// Processor time, which leaves out time spent suspended or waiting for a disk.
fn time_worked() -> Duration { Process.read_clock(:thread) / 1000 * 1us }

fn Session.judge_end(self, exit: launch.Exit?) -> End {
  has_left_workers = @exited_at is some(at) and @latest.at - at > straggler_seconds
  outcome = ending(@latest.processes > 0, exit, has_left_workers)
  End {
    at: if outcome is :failed and @exited_at is some(at) { at } else { @latest.at },
    ending: outcome,
  }
}

fn ending(is_running: Bool, exit: launch.Exit?, has_left_workers: Bool) -> Ending {
  claim if result is :succeeded { not is_running and exit is some(:exited(0)) }
  claim if not is_running and exit is some(:exited(0)) and not has_left_workers {
    result is :succeeded
  }

  // A failure that was seen is a failure, whatever is still running.
  claim (result is :failed) == (exit is some(how) and how is not :exited(0))
  claim if is_running { result is :still_running | :failed }

  match exit {
    none | some(:exited(0)) if is_running => :still_running
    none => :ended
    some(:exited(0)) => if has_left_workers { :ended } else { :succeeded }  // They may have failed.
    some(_) => :failed
  }
}

// Ends the trace, remembers the run, and prints the closing lines. `failure` says how the converter
// failed, if it did. Returns what `Watch.finish` does.
fn Session.finish(edit self, end: End, failure: Text?, request: Request) -> Bool {
  workers = if end.ending is :failed { @workers_left() } else { 0 }
  @tracing.add(:end(end))
  is_saved = as_cleanup(() => @watch.finish(end.at, end.ending))
  if end.ending is :still_running and @source.eldest() is some(process) {
    Console.print(record.how_to_attach(request.options, request.full_folder, process.pid))
  }

  if failure is some(line) { @watch.say(line) }
  if workers > 0 {
    @watch.say("It left {workers.with_noun("worker", "workers")} running.")
  }

  is_saved
}

// Those that end just after their converter aren't counted.
fn Session.workers_left(edit self) -> Size {
  until = @source.now() + straggler_seconds
  loop {
    workers = tasks.uncanceled(forever, () => @source.running().size)
    if workers == 0 or @source.now() >= until or tasks.is_canceled() { return workers }
    _ = tasks.sleep(sample_interval)
  }
}

fn Session.close_record(edit self, outcome: Ending) {
  @keeping.close(sight(@watch, @source), Closing { ending: outcome, lines: @watch.closing_lines })
}

fn sight(watch: Watch, source: Sampler) -> Sight {
  Sight { ..watch.sight(), eldest: source.eldest() }
}
