// Measures the input folder, and finds what has to be protected from writing. It opens no file
// there.
import error
import file_details
import io
import system
import ./samples { Input }

// A file's device and inode, which are the same under all of its names.
type FileId = (Int, Int)

fn id_of(stat: io.Stat) -> FileId { (stat.device, stat.inode) }

// An input as it was measured.
data Measured { name: Text, size: Size, path: Path, stat: io.Stat }

// All that the input holds or links to. That's more than is measured, since it includes linked
// folders, empty files and the converter's output.
type Protected {
  ids: Set<FileId>,                 // of every such file and folder
  linked_folders: List<Path> = [],  // the links that lead to folders elsewhere
}

pub type Folder {
  path: Path,
  pub readonly inputs: List<Input>,
  measured: Map<FileId, Measured>,
  protected: Protected,
}

// Files that changed during `converting` are taken to be the converter's output. `path` may also be
// a single file.
pub fn survey(path: Path, converting: (Moment, Moment)?) -> Folder {
  claim never uses files except [io.stat, io.walk]

  top = io.stat(path) else fail io.error(path, :missing)
  var protected = Protected { ids: Set.of([id_of(top)]) }, measured = Map<FileId, Measured>()
  if top.kind is :folder {
    protected.walk(path, on_failure: e => leave_out(e), visit: (entry, stat) => {
      changed = stat.modified.moment()
      is_output = converting is some((from, to)) and from < changed <= to
      if not is_output {
        measure(edit measured, entry.name, entry.path.any_links(), stat)
      }
    })
  } else {
    measure(edit measured, path.display(), path, top)
  }

  protected.walk_linked_folders()
  if measured.is_empty() { fail error.other("{path} has no input to watch") }
  inputs = measured.map((_, file) => Input { name: file.name, size: file.size })
  Folder { path, inputs, measured, protected }
}

// A file with several names counts once.
fn measure(edit measured: Map<FileId, Measured>, name: Str, path: Path, stat: io.Stat) {
  id = id_of(stat)
  if stat.kind is not :file or stat.size == 0 or measured.has(id) { return }
  size = Size.of(stat.size) else fail error.other("{name} is too large to watch")
  measured[id] = Measured { name, size, path, stat }
}

fn leave_out(failure: io.Error) { Log.line("waitup: leaving out {failure}") }

// Protects all that's below `top`, and visits each entry with what it leads to. Links are followed,
// since large recordings are often on another disk, but a linked folder is only noted.
fn Protected.walk<E>(
  edit self,
  top: Path,
  on_failure: fn(io.Error),
  visit: fn(io.WalkEntry, io.Stat) fails E,
) {
  entries = io.walk(top, enter: _ => true, on_failure: (_, e) => on_failure(e))

  // These come first, so that a link to one of them isn't taken to lead elsewhere.
  for entry in entries { @add(entry.stat) }

  for entry in entries {
    if entry.stat.kind is not :link {
      visit(entry, entry.stat)
    } else if @follow_link(entry.path.any_links(), on_failure) is some(target) {
      visit(entry, target)
    }
  }
}

fn Protected.follow_link(edit self, link: Path, on_failure: fn(io.Error)) -> io.Stat? {
  target = try (io.stat(link) catch e {
    on_failure(e)
    none
  })

  if target.kind is :folder and not @ids.has(id_of(target)) { @linked_folders.push(link) }
  @add(target)
  target
}

fn Protected.add(edit self, stat: io.Stat) {
  if stat.kind is :file | :folder { _ = @ids.add(id_of(stat)) }
}

// A linked folder may link to more. It isn't measured, so what can't be seen there gets no warning.
fn Protected.walk_linked_folders(edit self) {
  var walked = 0
  while @linked_folders.get(walked) is some(link) {
    walked += 1
    @walk(link, on_failure: _ => {}, visit: (_, _) => {}) catch e {
      if e.reason is :canceled { fail e }
    }
  }
}

// A new file may be given a removed input's inode. So one that has changed since it was measured
// has to be where it was found.
pub fn Folder.name_of(self, file: io.Stat) -> Text? {
  input = try @measured.get(id_of(file))
  if file == input.stat { return input.name }

  there = io.stat(input.path) catch _ { none }  // That's no reason to end a watch.
  if (try there).is_same_file(file) { input.name } else { none }
}

// Why a file mustn't be written.
pub type NotApart { why: LogLine }

pub NotApart is Shown {
  fn text(self) -> LogLine { @why }
}

fn in_input(file: Path) -> NotApart { NotApart { why: "{file} is in the input folder" } }

// Fails if writing this file could damage a recording, or make a file that's taken for one. A
// recording that's linked in also has a name outside the folder.
pub fn Folder.check_apart(self, file: Path) {
  claim if succeeds {
    io.is_within(file, @path) returned false and any io.stat(asked) returned found {
      asked == file and if found is some(stat) { not @protected.ids.has(id_of(stat)) }
    }
  }

  claim if succeeds {
    every link in @protected.linked_folders { io.is_within(file, link) returned false }
  }

  for link in @protected.linked_folders {
    if io.is_within(file, link) {
      fail NotApart { why: "{file} is in the input folder, through {link}" }
    }
  }

  if io.stat(file) is some(stat) and @protected.ids.has(id_of(stat)) { fail in_input(file) }
  check_outside(file, @path)
}

// The part of `check_apart` that can be done before the input is measured.
pub fn check_outside(file: Path, input: Path) {
  claim if succeeds { io.is_within(file, input) returned false }

  if io.is_within(file, input) { fail in_input(file) }
  check_link(file)
}

// Fails for a link to a missing file, since other checks can't tell where writing it would land.
pub fn check_link(file: Path) {
  if file_details.metadata(file, follow: false)?.kind == :link and io.stat(file) is none {
    fail NotApart { why: "{file} is a link to a missing file, which could be in the input folder" }
  }
}
