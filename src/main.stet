import cli
import io
import ./replay
import ./runs { Passes }
import ./watch { Choices }

// Estimates when a silent converter will finish, by watching its file offsets.
data Waitup { command: Command }

Waitup is cli.Cli { command as "COMMAND" }

type Command =
  | replay(trace: cli.FileOrDash, ReplayOptions)  // watch a made-up or recorded trace

type Interval = Duration where it >= 1s, "has to be 1s or more"

data ReplayOptions {
  passes: Passes?,       // how many passes the converter makes, if you know
  every: Interval = 1m,  // how often to print a report
}

ReplayOptions is cli.Cli { passes as "--passes N" }

fn run(command: Command) -> u8 {
  match command {
    :replay(trace, options) => {
      replay.replay(trace.path(), Choices { passes: options.passes, interval: options.every })
      0
    }
  }
}

fn main() -> u8 {
  waitup = cli.read<Waitup>("waitup") catch e { return cli.report(e) }
  run(waitup.command) catch e { io.report(2, "waitup: {e}") }
}
