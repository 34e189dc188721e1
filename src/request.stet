// What the user asked of a live watch, and all that's got ready before it begins.
import error
import unix
import ./background
import ./booking { Booking, RecordsFolder }
import ./folder { Folder }
import ./keeper { Keeper }
import ./procfs
import ./record { Live }
import ./status
import ./trace_file { TraceFile }
import ./watch { Choices }

// A start time is rounded down, so an input that was written just before may seem to be newer.
const tick_allowance = 100ms

// `named_outputs` are the log, the trace and the history, where the user chose them. Only a watch
// in the background has a `starter`.
pub data Request {
  folder: Path,
  full_folder: Text,
  options: List<Text>,  // for a command that watches it again
  choices: Choices,
  trace: Path?,
  named_outputs: List<Path>,
  records: RecordsFolder,
  starter: Int?,
}

pub data Preparation { inputs: Folder, booking: Booking?, tracing: TraceFile }

// Nothing may be written or started until this has passed. `running` is the converter, if it's to
// be attached to.
pub fn Request.prepare(self, running: procfs.Process?) -> Preparation {
  claim if succeeds {
    every named in @named_outputs { Folder.check_apart(file: named) returned _ }
  }

  claim if succeeds { result.tracing.file == @trace }
  claim if succeeds and @starter is not none { result.booking is not none }

  inputs = folder.survey(@folder, running.map(process => lifetime(process)))
  for file in @named_outputs { inputs.check_apart(file) }
  booked = @records.book(inputs, is_background: @starter is not none)

  // Measuring the input and waiting for a turn are the slow parts of a start.
  if @starter is some(pid) { background.check_wanted(pid) }

  // Once this is booked no other watch can begin, so two can't both find the converter free.
  if running is some(process) { @check_unwatched(process) }
  Preparation { inputs, booking: booked, tracing: TraceFile.new(@trace) }
}

pub spec fn Request.has_checked(self, file: Path) -> Bool {
  if @named_outputs.has(file) { Folder.check_apart(file: file) returned _ }
}

// The time in which it may have written its output, up to the end of measuring the input.
fn lifetime(process: procfs.Process) -> (Moment, Moment) {
  now = Clock.now()
  (now - age_of(process) + tick_allowance, now + 1m)
}

pub fn age_of(process: procfs.Process) -> Duration {
  Process.read_clock(:since_boot) / 1000 * 1us - process.time_after_boot()
}

fn Request.check_unwatched(self, process: procfs.Process) {
  if @records.path is some(path) and status.watching(path, process.identity()) is some(number) {
    fail error.other("watch {number} is already watching process {process.pid}")
  }
}

pub fn Request.keeper_for(self, take booked: Booking?, root: procfs.Process) -> Keeper {
  Booking { slot, boot_id } = take booked else return Keeper.new(none)
  is_background = @starter is not none
  live = Live {
    input: @full_folder,
    options: @options,
    boot_id,
    converter: root.identity(),
    begun: Clock.now(),
    is_background,
  }

  Keeper.new(slot, live)
}
