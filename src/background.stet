// Puts a watch in the background. The command that the user typed, the starter, runs a second copy
// of itself. That one makes every check and starts the converter, so it sees the exit status.
import error
import exec
import io
import net
import system
import tasks
import unix

const under_way = "Watching in the background."

// The starter's process ID, if this is the second copy.
pub fn starter() -> Int? { Env.get("WAITUP_STARTER")?.to_int() }

// Passes on what the second copy prints, until it's under way or has refused. Returns the exit
// code.
pub fn start() -> u8 {
  claim before exec.start_detached(_, options) {
    options.group is :new_session
      and options.input is :discard
      and options.output is :pipe
      and options.error is :pipe
  }

  :ok(program) = Process.program_path() else fail error.other("can't find waitup's own file")
  options = exec.Start {
    input: :discard,
    output: :pipe,
    error: :pipe,
    group: :new_session,
    passes_inherited_fds: true,  // The converter may need them.
    settings: [exec.any_env("WAITUP_STARTER", "{Process.pid()}")],
  }

  command = exec.any_program(program, Env.args().map(word => "{word}"))
  :started(watcher) = exec.start_detached(command, options)
    else fail error.other("can't start {program} in the background")
  output = Exec.stream(watcher, :output) else panic("it's a pipe")
  errors = Exec.stream(watcher, :error) else panic("it's a pipe")
  var printed = List<u8>()
  _ = tasks.all(
    () => while output.next() is some(chunk) { printed.append(chunk) },
    () => while errors.next() is some(chunk) { _ = Stderr.write(chunk) },
  )

  text = printed.utf8_lossy().trim_suffix("\n")
  if not text.is_empty() { Console.print(text) }
  if text.lines().last()?.starts_with(under_way) == true { return 0 }
  if exec.wait_for_end(watcher) is :exited(code) and code != 0 { return u8(code) }
  fail error.other("the watch ended before it was under way")
}

// Ctrl-C only reaches the starter, so this is how to tell that the user has changed their mind.
pub fn check_wanted(starter: Int) {
  if Process.identity().parent != starter {
    fail error.other("interrupted, so nothing was started")
  }
}

// Closes all that came from the user, and then lets the starter exit. What's printed later is lost.
pub fn let_go(number: Int) {
  Console.print("{under_way} To look in: waitup status {number}")
  _ = Stdout.flush()

  // This only succeeds for the terminals, pipes, sockets and files that this process was given.
  for name in io.list_names("/proc/self/fd") {
    if name is "0" | "1" | "2" { continue }
    if Exec.inherited(system.any_setting(name)) is :ok(given) { Net.close(given) }
  }

  streams: List<exec.Stream> = [:error, :output]
  for stream in streams {
    :ok(given) = Exec.standard_stream(stream) else fail error.other("can't close its output")
    Net.close(given)
  }
}
