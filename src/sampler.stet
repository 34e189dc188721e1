// Takes samples of a running converter.
import unix
import ./family { Family }
import ./folder { Folder }
import ./procfs
import ./samples { Handle, Sample }

pub type Sampler { folder: Folder, family: Family, began: MonotonicTime }

pub fn Sampler.new(take folder: Folder, root: procfs.Process) -> Sampler {
  Sampler { folder, family: Family.new(root, watcher: Process.pid()), began: Clock.monotonic() }
}

// The seconds since the watch began, to the millisecond.
pub fn Sampler.now(self) -> F64 { F64((Clock.monotonic() - @began).ms()) / 1000.0 }

// Looks afresh for the converter and its workers.
pub fn Sampler.running(edit self) -> List<Int> {
  @family.update(procfs.pids(), pid => procfs.process(pid))
  @family.running()
}

// The sample has no processes once the converter and all of its workers have ended.
pub fn Sampler.sample(edit self) -> Sample {
  running = @running()
  at = @now()

  var handles = List<Handle>()
  for pid in running {
    for open in procfs.open_files(pid, file => @folder.name_of(file)) {
      handles.push(Handle { pid, fd: open.fd, file: open.name, offset: open.offset })
    }
  }

  bytes_read = @family.count_reads(pid => procfs.bytes_read(pid))
  Sample { at, handles, processes: running.size, bytes_read }
}

pub fn Sampler.eldest(self) -> procfs.Identity? { @family.eldest() }
