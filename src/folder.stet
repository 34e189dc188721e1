// Measures the input folder, without opening any file in it.
import error
import io
import system
import ./procfs { FileId }
import ./samples { Input }

pub type Folder {
  path: Path,
  pub readonly inputs: List<Input> = [],
  names: Map<FileId, Text> = Map(),
}

// Files that changed during `converting` are taken to be the converter's output. `path` may also be
// a single file.
pub fn survey(path: Path, converting: (Moment, Moment)?) -> Folder {
  claim never uses files except [io.stat, io.walk]

  top = io.stat(path) else fail io.error(path, :missing)
  var folder = Folder { path }
  if top.kind is :folder {
    entries = io.walk(path, enter: _ => true, on_failure: (_, e) => leave_out(e))
    for entry in entries {
      stat = follow_link(entry) else continue
      changed = stat.modified.moment()
      is_output = converting is some((from, to)) and from < changed <= to
      if not is_output { folder.add(entry.name, stat) }
    }
  } else {
    folder.add(path.display(), top)
  }

  if folder.inputs.is_empty() { fail error.other("{path} has no input to watch") }
  folder
}

// Large recordings are often linked in from another disk.
fn follow_link(entry: io.WalkEntry) -> io.Stat? {
  if entry.stat.kind is not :link { return entry.stat }
  io.stat(entry.path.any_links()) catch e {
    leave_out(e)
    none
  }
}

fn leave_out(failure: io.Error) { Log.line("waitup: leaving out {failure}") }

// A file with several names counts once.
fn Folder.add(edit self, name: Str, stat: io.Stat) {
  id = (stat.device, stat.inode)
  if stat.kind is not :file or stat.size == 0 or @names.has(id) { return }
  size = Size.of(stat.size) else fail error.other("{name} is too large to watch")
  @names[id] = name
  @inputs.push(Input { name, size })
}

pub fn Folder.name_of(self, id: FileId) -> Text? { @names.get(id) }

// Fails if writing this file could damage a recording, or make a file that's taken for one. A
// recording that's linked in also has a name outside the folder.
pub fn Folder.check_apart(self, file: Path) {
  claim if succeeds {
    io.is_within(file, @path) returned false and any io.stat(asked) returned found {
      asked == file and if found is some(stat) { @name_of((stat.device, stat.inode)) is none }
    }
  }

  is_input = io.stat(file) is some(stat) and @names.has((stat.device, stat.inode))
  if is_input or io.is_within(file, @path) { fail error.other("{file} is in the input folder") }
}
