import cli
import io
import settings
import sockets
import ./history
import ./live
import ./replay
import ./runs { Passes }
import ./watch { Choices }

// Estimates when a silent converter will finish, by watching its file offsets.
data Waitup { command: Command }

Waitup is cli.Cli { command as "COMMAND" }

type Command =
  | attach(folder: cli.File, pid: Pid, Options)   // watch a converter that's already running
  | replay(trace: cli.FileOrDash, ReplayOptions)  // watch a made-up or recorded trace
  | history(file: cli.File?)                      // list the runs that are remembered

type Pid = Int where it >= 1
type Interval = Duration where it >= 1s, "has to be 1s or more"

data Options {
  passes: Passes?,       // how many passes the converter makes, if you know
  name: Text?,           // remember its runs under this name, and not its program's
  every: Interval = 1m,  // how often to print a report
  history: cli.File?,    // where runs are remembered
}

Options is cli.Cli { passes as "--passes N", name as "--name NAME" }

data ReplayOptions {
  passes: Passes?,       // how many passes the converter makes, if you know
  every: Interval = 1m,  // how often to print a report
  history: cli.File?,    // use and add to this history, where otherwise a replay has none
}

ReplayOptions is cli.Cli { passes as "--passes N" }

fn state_folder() -> Path {
  settings.path("XDG_STATE_HOME/waitup")
    else settings.path("HOME/.local/state/waitup")
    else fail settings.invalid("HOME", "it isn't set")
}

fn history_file(given: cli.File?) -> Path {
  if given is some(file) { return file.path() }
  folder = state_folder()
  io.make_private_folders(folder)
  "{folder}/history.json"
}

fn request(folder: Path, options: Options) -> live.Request {
  file = history_file(options.history)
  choices = Choices { passes: options.passes, interval: options.every, history: file }
  live.Request { folder, name: options.name, choices }
}

// Lets a watch say goodbye at Ctrl-C or a hangup, and then ends by that signal, as shells expect.
fn until_quit<E>(watch: fn() -> u8 fails E) -> u8 {
  (exit_code, received) = sockets.until_signal([:int, :term, :hup], 5s, watch)
  if received is some(signal) { Signals.exit_with_signal(signal) }
  exit_code
}

fn run(command: Command) -> u8 {
  match command {
    :attach(folder, pid, options) =>
      until_quit(() => live.attach(pid, request(folder.path(), options)))
    :replay(trace, options) => {
      file = options.history?.path()
      choices = Choices { passes: options.passes, interval: options.every, history: file }
      if replay.replay(trace.path(), choices) { 0 } else { 2 }
    }
    :history(file) => {
      for line in history.load(history_file(file)).listing() { Console.print(line) }
      0
    }
  }
}

fn main() -> u8 {
  waitup = cli.read<Waitup>("waitup") catch e { return cli.report(e) }
  run(waitup.command) catch e { io.report(2, "waitup: {e}") }
}
