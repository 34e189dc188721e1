// Watches a real process until it ends, or until the watcher is told to quit.
import error
import file_details
import io
import system
import tasks
import unix
import zone
import ./background
import ./booking { Booking, RecordsFolder }
import ./folder { Folder }
import ./keeper { Keeper }
import ./launch { Launched }
import ./naming
import ./procfs
import ./record { Closing, Live, Sight }
import ./sampler { Sampler }
import ./samples { Ending, Setup }
import ./status
import ./trace
import ./trace_file { TraceFile }
import ./watch { Choices, Watch }
import ./wording { WallClock }

const sample_interval = 250ms

// A converter with a great many descriptors is sampled less often, to leave the machine to it.
const rest_per_sampling_time = 10

// A start time is rounded down, so an input that was written just before may seem to be newer.
const tick_allowance = 100ms

// Helpers that the converter leaves behind may take this long to notice that it has gone.
const straggler_seconds = 2.0

// `named_outputs` are the log, the trace and the history, where the user chose them. Only a watch
// in the background has a `starter`.
pub data Request {
  folder: Path,
  full_folder: Text,
  options: List<Text>,  // for a command that watches it again
  choices: Choices,
  trace: Path?,
  named_outputs: List<Path>,
  records: RecordsFolder,
  starter: Int?,
}

// Nothing may be written until this has passed.
fn Request.survey(self, converting: (Moment, Moment)?) -> Folder {
  claim if succeeds {
    every named in @named_outputs { Folder.check_apart(file: named) returned _ }
  }

  inputs = folder.survey(@folder, converting)
  for file in @named_outputs { inputs.check_apart(file) }
  inputs
}

spec fn Request.has_checked(self, file: Path) -> Bool {
  if @named_outputs.has(file) { Folder.check_apart(file: file) returned _ }
}

fn Request.book(self, inputs: Folder) -> Booking? {
  claim if succeeds and @starter is not none { result is not none }

  booked = @records.book(inputs, is_background: @starter is not none)

  // Measuring the input and waiting for a turn are the slow parts of a start.
  if @starter is some(pid) { background.check_wanted(pid) }
  booked
}

fn Request.keeper_for(self, take booking: Booking?, root: procfs.Process) -> Keeper {
  Booking { slot, boot_id } = take booking else return Keeper.new(none)
  is_background = @starter is not none
  live = Live {
    input: @full_folder,
    options: @options,
    boot_id,
    converter: root.identity(),
    begun: Clock.now(),
    is_background,
  }

  Keeper.new(slot, live)
}

pub fn attach(pid: Int, request: Request) -> u8 {
  claim before file_details.append(file) { request.trace == file and request.has_checked(file) }

  root = procfs.process(pid) else fail error.other("there's no process {pid}")
  if root.has_exited { fail error.other("process {pid} has already ended") }
  procfs.check_access(pid) catch e {
    fail error.other("can't watch process {pid}, which may be another user's: {e}")
  }

  converter = naming.converter_name(procfs.command_line(pid))
    else request.choices.name
    else fail error.other("process {pid} has no command line, so give it a --name")
  now = Clock.now()
  inputs = request.survey((now - age_of(root) + tick_allowance, now + 1m))

  // Once this is booked no other watch can begin, so two can't both find the converter free.
  booking = request.book(inputs)
  if request.records.path is some(path) and status.watching(path, root.identity()) is some(number) {
    fail error.other("watch {number} is already watching process {pid}")
  }

  var tracing = TraceFile.new(request.trace)
  setup = Setup { converter, joined_after: age_of(root).float_seconds(), inputs: inputs.inputs }
  var launched: Launched? = none
  keeping = request.keeper_for(booking, root)
  is_saved = follow(Sampler.new(inputs, root), setup, request, keeping, edit tracing, edit launched)
  if is_saved { 0 } else { 2 }
}

fn age_of(process: procfs.Process) -> Duration {
  Process.read_clock(:since_boot) / 1000 * 1us - process.time_after_boot()
}

// Returns the converter's exit code.
pub fn run(command: [Text], log: Path, request: Request) -> u8 {
  claim before file_details.append(file) {
    (file == log or request.trace == file) and request.has_checked(file)
  }

  [program, ..] = command else fail error.other("name a converter to run")
  converter = naming.converter_name(command) else program
  inputs = request.survey(none)
  booking = request.book(inputs)
  var tracing = TraceFile.new(request.trace)
  file_details.append(log, [], 0o666)  // So that a log that can't be written is named as the cause.

  var launched: Launched? = launch.start(program, command[1..], log)
  pid = launched?.pid else panic("it was just started")
  Console.print("Started process {pid}. Its output goes to {log.display()}\n")

  root = tasks.uncanceled(forever, () => procfs.process(pid))
    else fail error.other("process {pid} runs on, but /proc doesn't show it")
  setup = Setup { converter, inputs: inputs.inputs }
  keeping = request.keeper_for(booking, root)
  is_saved = follow(Sampler.new(inputs, root), setup, request, keeping, edit tracing, edit launched)

  exit = launched?.exit else return 0
  if exit is :exited(0) and not is_saved { 2 } else { exit.code() }
}

// Returns what `Watch.finish` does.
fn follow(
  take sampler: Sampler,
  setup: Setup,
  request: Request,
  take keeping: Keeper,
  edit tracing: TraceFile,
  edit launched: Launched?,
) -> Bool {
  claim before io.update(file) { request.choices.history == file }
  claim before file_details.append(file) { (old tracing).file == file }

  // A watch is always finished, and with the ending that was found.
  claim before Watch.finish(_, _, given) {
    any ending returned found { found == given }
  }

  claim before Keeper.close(_, _, closing) {
    any ending returned found { found == closing.ending }
  }

  claim if succeeds {
    any Watch.finish returned is_kept { is_kept == result }
  }

  // Waits are given as lengths too, so clock times can be left out.
  local = zone.local(system.time_zone()) catch _ { none }

  // A watch that's told to quit still has to say what it leaves running.
  var source = sampler
  var sample = tasks.uncanceled(forever, () => source.sample())
  var watch = tasks.uncanceled(forever, () => {
    claim result.history == request.choices.history

    Watch.new(setup, sample, request.choices)
  })

  tracing.add(:setup(setup))
  tracing.add(:sample(sample))
  tasks.uncanceled(forever, () => {
    keeping.begin(sight(watch, source))
    if request.starter is not none {
      background.let_go(keeping.number() else panic("it's refused if it has no record"))
    }
  })

  var rest = sample_interval, exited_at: F64? = none
  loop {
    if edit launched is some(child) { child.rest(rest) } else { _ = tasks.sleep(rest) }
    if exited_at is none and launched?.exit is not none { exited_at = source.now() }
    if launched?.failure() is not none { break }

    (before, second) = (time_worked(), sample.at.floor())
    sample = tasks.uncanceled(forever, () => source.sample())
    rest = max(sample_interval, (time_worked() - before) * rest_per_sampling_time)
    if sample.processes > 0 {
      tracing.add(:sample(copy sample))
      watch.observe(sample, local.map(found => WallClock { now: Clock.now(), local: found }))

      // That's as often as there's a new report.
      if sample.at.floor() > second { keeping.update(() => sight(watch, source)) }
    }

    // A converter that exits just before a sample hasn't been waited for yet.
    is_over = sample.processes == 0 and (launched is none or exited_at is not none)
    if is_over or tasks.is_canceled() or keeping.is_told_to_stop() { break }
  }

  has_left_workers = exited_at is some(at) and sample.at - at > straggler_seconds
  outcome = ending(sample.processes > 0, launched?.exit, has_left_workers)
  ended_at = if outcome is :failed and exited_at is some(at) { at } else { sample.at }
  workers = if outcome is :failed { workers_left(edit source) } else { 0 }
  tracing.add(:end(trace.End { at: ended_at, ending: outcome }))
  is_saved = as_cleanup(() => watch.finish(ended_at, outcome))
  if outcome is :still_running and source.eldest() is some(process) {
    Console.print(record.how_to_attach(request.options, request.full_folder, process.pid))
  }

  if launched?.failure() is some(line) { watch.say(line) }
  if workers > 0 {
    watch.say("It left {workers.with_noun("worker", "workers")} running.")
  }

  keeping.close(sight(watch, source), Closing { ending: outcome, lines: watch.closing_lines })
  is_saved
}

// Those that end just after their converter aren't counted.
fn workers_left(edit source: Sampler) -> Size {
  until = source.now() + straggler_seconds
  loop {
    workers = tasks.uncanceled(forever, () => source.running().size)
    if workers == 0 or source.now() >= until or tasks.is_canceled() { return workers }
    _ = tasks.sleep(sample_interval)
  }
}

fn sight(watch: Watch, source: Sampler) -> Sight {
  Sight { ..watch.sight(), eldest: source.eldest() }
}

// Processor time, which leaves out time spent suspended or waiting for a disk.
fn time_worked() -> Duration { Process.read_clock(:thread) / 1000 * 1us }

fn ending(is_running: Bool, exit: launch.Exit?, has_left_workers: Bool) -> Ending {
  claim if result is :succeeded { not is_running and exit is some(:exited(0)) }
  claim if not is_running and exit is some(:exited(0)) and not has_left_workers {
    result is :succeeded
  }

  // A failure that was seen is a failure, whatever is still running.
  claim (result is :failed) == (exit is some(how) and how is not :exited(0))
  claim if is_running { result is :still_running | :failed }

  match exit {
    none | some(:exited(0)) if is_running => :still_running
    none => :ended
    some(:exited(0)) => if has_left_workers { :ended } else { :succeeded }  // They may have failed.
    some(_) => :failed
  }
}
