// Starts a converter so that nothing about the watcher's life can affect it.
import error
import exec
import io
import system
import tasks

pub type Launched {
  pub readonly pid: Int,
  child: exec.ChildId,
  log: Path,
  pub readonly exit: Exit? = none,
}

pub type Exit = exited(code: Int) | killed(signal: Int)

// It has a session of its own, so the terminal's Ctrl-C and hangup don't reach it. Its output goes
// to a file, which can't fill up or close as a pipe or a terminal may.
pub fn start(program: Str, arguments: [Text], log: Path) -> Launched {
  claim before exec.start_detached(_, options) {
    options.group is :new_session
      and options.input is :discard
      and options.output is :file(file, :append)
      and file == log
      and options.error is :same_as_output
  }

  options = exec.Start {
    input: :discard,
    output: :file(log, :append),
    error: :same_as_output,
    group: :new_session,
    passes_inherited_fds: true,
    settings: [exec.unset("WAITUP_STARTER")],
  }

  match exec.start_detached(exec.any_program(program, arguments), options) {
    :started(child) => Launched { pid: Exec.pid(child), child, log }
    :not_runnable => fail error.other("can't start {program}: it isn't a program")
    :failed(cause) => fail error.other("can't start {io.Error { path: program, reason: cause }}")
  }
}

// Waits for this long, or less if the converter exits meanwhile.
pub fn Launched.rest(edit self, time: Duration) {
  if @exit is not none {
    _ = tasks.sleep(time)
    return
  }

  match tasks.limit_waits(time, () => exec.wait_for_end(@child)) {
    :exited(code) => @exit = :exited(code)
    :killed(signal) => @exit = :killed(signal)
    :timed_out => {}
    :gone => panic("only this function waits for it")
  }
}

// How it ended, if it's known to have failed.
pub fn Launched.failure(self) -> Text? {
  match try @exit {
    :exited(0) => none
    :exited(code) => "Its exit code was {code}. Its output is in {@log.display()}"
    :killed(signal) => "It was killed by signal {signal}."
  }
}

// The code that a shell would give.
pub fn Exit.code(self) -> u8 {
  match self {
    :exited(code) => u8(code)
    :killed(signal) => u8(128 + signal)
  }
}
