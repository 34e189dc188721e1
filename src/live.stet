// The two ways to watch a real process: by attaching to it, or by starting it.
import error
import file_details
import tasks
import ./launch { Launched }
import ./naming
import ./procfs
import ./request { Request }
import ./session

pub fn attach(pid: Int, request: Request) -> u8 {
  claim before file_details.append(file) { request.trace == file and request.has_checked(file) }

  root = procfs.process(pid) else fail error.other("there's no process {pid}")
  if root.has_exited { fail error.other("process {pid} has already ended") }
  procfs.check_access(pid) catch e {
    fail error.other("can't watch process {pid}, which may be another user's: {e}")
  }

  converter = naming.converter_name(procfs.command_line(pid))
    else request.choices.name
    else fail error.other("process {pid} has no command line, so give it a --name")
  prepared = request.prepare(root)
  var launched: Launched? = none
  is_saved = session.follow(request, prepared, converter, root, edit launched)
  if is_saved { 0 } else { 2 }
}

// Returns the converter's exit code.
pub fn run(command: [Text], log: Path, request: Request) -> u8 {
  claim before file_details.append(file) {
    (file == log or request.trace == file) and request.has_checked(file)
  }

  [program, ..] = command else fail error.other("name a converter to run")
  converter = naming.converter_name(command) else program
  prepared = request.prepare(none)
  file_details.append(log, [], 0o666)  // So that a log that can't be written is named as the cause.

  var launched: Launched? = launch.start(program, command[1..], log)
  pid = launched?.pid else panic("it was just started")
  Console.print("Started process {pid}. Its output goes to {log.display()}\n")

  root = tasks.uncanceled(forever, () => procfs.process(pid))
    else fail error.other("process {pid} runs on, but /proc doesn't show it")
  is_saved = session.follow(request, prepared, converter, root, edit launched)

  exit = launched?.exit else return 0
  if exit is :exited(0) and not is_saved { 2 } else { exit.code() }
}
