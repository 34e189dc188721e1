import cli
import error
import exec
import file_details
import io
import settings
import sockets
import system
import unix
import zone
import ./background
import ./booking { RecordsFolder }
import ./folder { Folder }
import ./history
import ./launch
import ./live
import ./procfs
import ./replay
import ./request { Request }
import ./runs { Passes }
import ./status
import ./watch { Choices, Watch }

// All that this program does to another is to start it detached, and wait for it. So it can't
// signal or trace a converter, or own it so that it would be killed at an exit.
// A watch in the background is started in the same way. Its starter reads its output, and it closes
// its own streams.
claim never uses programs except [
  exec.start_detached,
  exec.wait_for_end,
  Exec.pid,
  Exec.stream,
  Exec.standard_stream,
  Exec.inherited,
]

claim never uses exec.start_detached except [launch.start, background.start]
claim never uses Exec.stream except [background.start]

// These are its only ways to reach a file. Those before `io.read` open none but the time zone's,
// and `run` has claims on the files that the rest are given. An `io.Folder` follows no link, and
// reaches nothing outside itself.
claim never uses files except [
  io.stat,
  io.exists,
  file_details.metadata,
  io.walk,
  io.list_names,
  io.is_within,
  io.real_path,
  io.is_same_file,
  io.make_private_folders,
  system.time_zone,
  zone.local,
  io.read,
  io.reader_or_stdin,
  io.Reader.read_line,
  io.save,
  io.update,
  file_details.append,
  launch.start,
  background.start,
  io.Folder.open_to_read,
  io.Folder.open_to_edit,
  io.Folder.subfolder,
  io.Folder.exists,
  io.Folder.stat,
  io.Folder.list_names,
  io.Folder.read,
  io.Folder.open,
  io.Folder.open_to_write,
  io.Folder.make_folders,
  io.Folder.save,
  io.Folder.remove,
  io.Folder.remove_folder_if_empty,
  io.Folder.lock,
  io.File.lock,
  io.File.unlock,
]

// Only the end of a watch changes a history, and only by `history.remember`.
claim never uses io.update except [history.remember]
claim never uses history.remember except [Watch.finish]

// Estimates when a silent converter will finish, by watching its file offsets.
data Options {
  passes: Passes?,     // how many passes the converter makes, if you know
  name: Text?,         // what to remember it as, in place of its program's name
  every: Interval?,    // print a report this often (1m by default, but a terminal's is redrawn)
  brief: Bool,         // print each report on one line
  history: cli.File?,  // where runs are remembered (a replay otherwise has no history)
  watches: cli.File?,  // where watches keep their records (a replay otherwise has none)
  command: Command,
}

Options is cli.Cli {
  passes as "--passes N", name as "--name NAME", watches as "--watches DIR", command as "COMMAND"
}

type Command =
  | run(folder: cli.File, converter: cli.Rest, RunOptions)  // start a converter, and watch it
  | attach(folder: cli.File, pid: Pid, AttachOptions)  // watch a converter that's already running
  | replay(trace: cli.FileOrDash)  // watch a made-up or recorded trace
  | history  // list the runs that are remembered
  | status(number: Int?, StatusOptions)  // look in on every watch, or on one
  | stop(number: Int)  // end a background watch, and leave its converter running

data RunOptions {
  log: cli.File?,    // where to append the converter's output
  trace: cli.File?,  // write a trace of this watch
  background: Bool,  // return at once, and go on watching after a logout
}

data AttachOptions {
  trace: cli.File?,  // write a trace of this watch
  background: Bool,  // return at once, and go on watching after a logout
}

RunOptions is cli.Cli { trace as "--record" }
AttachOptions is cli.Cli { trace as "--record" }

data StatusOptions {
  follow: Bool,  // show its reports until it ends
}

type Pid = Int where it >= 1
type Interval = Duration where it >= 1s, "has to be 1s or more"

fn Command.is_background(self) -> Bool {
  match self {
    :run(_, _, given) => given.background
    :attach(_, _, given) => given.background
    :replay(_) | :history | :status(_, _) | :stop(_) => false
  }
}

fn state_folder() -> Path {
  settings.path("XDG_STATE_HOME/waitup")
    else settings.path("HOME/.local/state/waitup")
    else fail settings.invalid("HOME", "it isn't set")
}

fn history_file(given: cli.File?) -> Path { given?.path() else default_history() }

fn default_history() -> Path {
  folder = state_folder()
  io.make_private_folders(folder)
  "{folder}/history.json"
}

fn watches_folder(given: cli.File?) -> Path { given?.path() else "{state_folder()}/watches" }

fn Options.records_folder(self) -> RecordsFolder {
  RecordsFolder { path: watches_folder(@watches) catch _ { none }, is_named: @watches is not none }
}

fn default_log() -> Path {
  folder: Path = "{state_folder()}/logs"
  io.make_private_folders(folder)
  "{folder}/{zone.format("%Y%m%dT%H%M%SZ", Clock.now())}-{Process.pid()}.log"
}

// All that follows the folder is the converter's, apart from a `--` to set it off.
fn command_words(words: [Text]) -> List<Text> {
  if words is ["--", ..] { return words[1..] }
  if words is [first, ..] and first.starts_with("-") {
    fail error.other("waitup's own options go before the folder")
  }

  words
}

fn Options.choices(self, interval: Duration?, take remembered: Path?) -> Choices {
  Choices { passes: @passes, name: @name, interval, is_brief: @brief, history: remembered }
}

// Returns none to redraw one report.
fn Options.live_interval(self) -> Duration? {
  can_redraw = Terminal.is_terminal(:output) and Env.get("TERM") != "dumb"
  if @every is none and can_redraw { none } else { @every else 1m }
}

// A path that names the same file from any folder. The file needn't exist yet.
fn full_path(file: cli.File) -> Text {
  io.real_path(file.path()) catch io.Error(_) {
    if file.text().starts_with("/") { return file.text() }
    parent = io.real_path("{file.setting().parent_folder()}") catch io.Error(_) {
      return "{io.real_path(".")}/{file.text()}"
    }

    "{parent.trim_suffix("/")}/{file.text().trim_suffix("/").split('/').last() else ""}"
  }
}

// Those that were given, of the options that say what a watch expects and where its run is filed.
fn Options.lasting_options(self) -> List<Text> {
  var words = List<Text>()
  if @name is some(name) {
    words += if name.starts_with("-") { ["--name={name}"] } else { ["--name", name] }
  }

  if @passes is some(passes) { words += ["--passes", "{passes}"] }
  if @history is some(file) { words += ["--history", full_path(file)] }
  if @watches is some(file) { words += ["--watches", full_path(file)] }
  words
}

fn Options.live_request(self, folder: cli.File, log: cli.File?, trace: cli.File?) -> Request {
  claim if succeeds {
    (if log is some(file) { result.named_outputs.has(file.path()) })
      and (if trace is some(file) { result.named_outputs.has(file.path()) })
      and (if @history is some(file) { result.named_outputs.has(file.path()) })
  }

  interval = @live_interval()
  remembered = history_file(@history)
  for file in [log?.path(), trace?.path()] {
    if file is some(path) { history.check_apart(remembered, path) }
  }

  Request {
    folder: folder.path(),
    full_folder: full_path(folder),
    options: @lasting_options(),
    choices: @choices(interval, remembered),
    trace: trace?.path(),
    named_outputs: [log?.path(), trace?.path(), @history?.path()].filter_map(file => file),
    records: @records_folder(),
    starter: if @command.is_background() { background.starter() } else { none },
  }
}

// Lets a watch say goodbye at Ctrl-C or a hangup, and then ends by that signal, as shells expect.
fn until_quit<E>(watch: fn() -> u8 fails E) -> u8 {
  (exit_code, received) = sockets.until_signal([:int, :term, :hup], 5s, watch)
  if received is some(signal) { Signals.exit_with_signal(signal) }
  exit_code
}

// Whether the file has been found to be no recording, or is one that waitup chose for itself.
spec fn is_own(file: Path) -> Bool {
  Folder.check_apart(file: file) returned _
    or (any default_history returned chosen { chosen == file })
    or (any default_log returned chosen { chosen == file })
}

fn run(options: Options) -> u8 {
  // A watch of a real converter reads only its own files and /proc's accounts of processes, and
  // writes only its own files.
  claim before io.read(file, _) {
    options.command is :replay(_) | :history
      or is_own(file)
      or any procfs.account_path returned account { account == file }
      or any procfs.boot_id_path returned account { account == file }
  }

  claim before io.reader_or_stdin(_) { options.command is :replay(_) }
  claim before io.update(file) { options.command is :replay(_) or is_own(file) }
  claim before io.save(file) { is_own(file) }
  claim before file_details.append(file) { is_own(file) }
  claim before launch.start(log: file) { is_own(file) }
  claim before io.Folder.open_to_edit(path) {
    options.command is :replay(_) | :stop(_) or Folder.check_apart(file: path) returned _
  }

  claim before io.Folder.open_to_read(path) {
    any watches_folder returned chosen { chosen == path }
  }

  if options.brief and options.command is :history | :stop(_) {
    fail error.other("--brief is for run, attach, replay and status")
  }

  if options.command.is_background() and background.starter() is none { return background.start() }
  if options.command is not :history | :status(_, _) | :stop(_) and options.history is some(file) {
    history.check_folder(file)
  }

  match options.command {
    :run(folder, converter, given) => {
      words = command_words(converter.texts())
      options.records_folder().check_early(folder.path())
      log = given.log?.path() else default_log()
      request = options.live_request(folder, given.log, given.trace)
      until_quit(() => live.run(words, log, request))
    }
    :attach(folder, pid, given) => {
      options.records_folder().check_early(folder.path())
      request = options.live_request(folder, none, given.trace)
      until_quit(() => live.attach(pid, request))
    }
    :replay(trace) => {
      choices = options.choices(options.every else 1m, options.history?.path())
      is_saved = replay.replay(trace.path(), choices, options.watches?.path())
      if is_saved { 0 } else { 2 }
    }
    :history => {
      for line in history.load(history_file(options.history)).listing() { Console.print(line) }
      0
    }
    :status(none, given) => {
      if given.follow { fail error.other("name a watch to follow") }
      status.list(watches_folder(options.watches), options.brief)
      0
    }
    :status(some(number), given) => {
      watches = watches_folder(options.watches)
      if not given.follow { return status.show(watches, number, options.brief) }
      status.follow(watches, number, options.live_interval(), options.brief)
    }
    :stop(number) => {
      status.stop(watches_folder(options.watches), number)
      0
    }
  }
}

pub fn main() -> u8 {
  options = cli.read<Options>("waitup") catch e { return cli.report(e) }
  run(options) catch e { io.report(2, "waitup: {e}") }
}
