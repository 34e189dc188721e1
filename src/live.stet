// Watches a real process until it ends, or until the watcher is told to quit.
import error
import system
import tasks
import unix
import zone
import ./folder
import ./naming
import ./procfs
import ./sampler { Sampler }
import ./samples { Ending, Setup }
import ./watch { Choices, Watch }
import ./wording { WallClock }

const sample_interval = 250ms

// A converter with a great many descriptors is sampled less often, to leave the machine to it.
const rest_per_sampling_time = 10

// A start time is rounded down, so an input that was written just before may seem to be newer.
const tick_allowance = 100ms

pub data Request { folder: Path, name: Text?, choices: Choices }

pub fn attach(pid: Int, request: Request) -> u8 {
  root = procfs.process(pid) else fail error.other("there's no process {pid}")
  if root.has_exited { fail error.other("process {pid} has already ended") }
  procfs.check_access(pid) catch e {
    fail error.other("can't watch process {pid}, which may be another user's: {e}")
  }

  converter = request.name
    else naming.converter_name(procfs.command_line(pid))
    else fail error.other("process {pid} has no command line, so give it a --name")
  now = Clock.now()
  inputs = folder.survey(request.folder, (now - age_of(root) + tick_allowance, now + 1m))
  setup = Setup { converter, joined_after: age_of(root).float_seconds(), inputs: inputs.inputs }
  follow(Sampler.new(inputs, root), setup, request)
}

fn age_of(process: procfs.Process) -> Duration {
  Process.read_clock(:since_boot) / 1000 * 1us - process.time_after_boot()
}

fn follow(take sampler: Sampler, setup: Setup, request: Request) -> u8 {
  // Waits are given as lengths too, so clock times can be left out.
  local = zone.local(system.time_zone()) catch _ { none }

  var source = sampler
  var sample = source.sample()
  var watch = Watch.new(setup, sample, request.choices)
  var rest = sample_interval
  while sample.processes > 0 and tasks.sleep(rest) is :woke {
    before = Clock.monotonic()
    sample = tasks.uncanceled(forever, () => source.sample())
    rest = max(sample_interval, (Clock.monotonic() - before) * rest_per_sampling_time)
    if sample.processes > 0 {
      watch.observe(sample, local.map(found => WallClock { now: Clock.now(), local: found }))
    }
  }

  ending: Ending = if sample.processes > 0 { :still_running } else { :ended }
  if watch.finish(source.now(), ending) { 0 } else { 2 }
}
