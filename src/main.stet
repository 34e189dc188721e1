import cli
import io
import settings
import ./history
import ./replay
import ./runs { Passes }
import ./watch { Choices }

// Estimates when a silent converter will finish, by watching its file offsets.
data Waitup { command: Command }

Waitup is cli.Cli { command as "COMMAND" }

type Command =
  | replay(trace: cli.FileOrDash, ReplayOptions)  // watch a made-up or recorded trace
  | history(file: cli.File?)                      // list the runs that are remembered

type Interval = Duration where it >= 1s, "has to be 1s or more"

data ReplayOptions {
  passes: Passes?,       // how many passes the converter makes, if you know
  every: Interval = 1m,  // how often to print a report
  history: cli.File?,    // use and add to this history, where otherwise a replay has none
}

ReplayOptions is cli.Cli { passes as "--passes N" }

fn state_folder() -> Path {
  settings.path("XDG_STATE_HOME/waitup")
    else settings.path("HOME/.local/state/waitup")
    else fail settings.invalid("HOME", "it isn't set")
}

fn run(command: Command) -> u8 {
  match command {
    :replay(trace, options) => {
      choices = Choices {
        passes: options.passes,
        interval: options.every,
        history: options.history?.path(),
      }

      if replay.replay(trace.path(), choices) { 0 } else { 2 }
    }
    :history(file) => {
      for line in history.load(file?.path() else "{state_folder()}/history.json").listing() {
        Console.print(line)
      }

      0
    }
  }
}

fn main() -> u8 {
  waitup = cli.read<Waitup>("waitup") catch e { return cli.report(e) }
  run(waitup.command) catch e { io.report(2, "waitup: {e}") }
}
