// Measures the input folder, without opening any file in it.
import error
import file_details
import io
import system
import ./samples { Input }

// A file's device and inode, which are the same under all of its names.
type FileId = (Int, Int)

fn id_of(stat: io.Stat) -> FileId { (stat.device, stat.inode) }

// An input as it was measured.
data Found { name: Text, path: Path, stat: io.Stat }

pub type Folder {
  path: Path,
  pub readonly inputs: List<Input> = [],
  found: Map<FileId, Found> = Map(),
  linked: List<Path> = [],       // the links that lead to folders elsewhere, which aren't measured
  reached: Set<FileId> = Set(),  // every file and folder that the input holds or links to
}

// Files that changed during `converting` are taken to be the converter's output. `path` may also be
// a single file.
pub fn survey(path: Path, converting: (Moment, Moment)?) -> Folder {
  claim never uses files except [io.stat, io.walk]

  top = io.stat(path) else fail io.error(path, :missing)
  var folder = Folder { path, reached: Set.of([id_of(top)]) }
  if top.kind is :folder {
    entries = io.walk(path, enter: _ => true, on_failure: (_, e) => leave_out(e))
    for entry in entries { folder.reach(entry.stat) }
    for entry in entries {
      stat = follow_link(entry) else continue
      folder.reach_through(entry.path, stat)
      changed = stat.modified.moment()
      is_output = converting is some((from, to)) and from < changed <= to
      if not is_output { folder.add(entry.name, entry.path.any_links(), stat) }
    }
  } else {
    folder.add(path.display(), path, top)
  }

  folder.explore_links()
  if folder.inputs.is_empty() { fail error.other("{path} has no input to watch") }
  folder
}

// Large recordings are often linked in from another disk.
fn follow_link(entry: io.WalkEntry) -> io.Stat? {
  if entry.stat.kind is not :link { return entry.stat }
  io.stat(entry.path.any_links()) catch e {
    leave_out(e)
    none
  }
}

fn leave_out(failure: io.Error) { Log.line("waitup: leaving out {failure}") }

fn Folder.reach(edit self, stat: io.Stat) {
  if stat.kind is :file | :folder { _ = @reached.add(id_of(stat)) }
}

// `target` is what the entry at `path` leads to. Only a link can lead to something new.
fn Folder.reach_through(edit self, path: Path, target: io.Stat) {
  if target.kind is :folder and not @reached.has(id_of(target)) { @linked.push(path.any_links()) }
  @reach(target)
}

// A linked folder may link to more. It isn't measured, so what can't be seen there gets no warning.
fn Folder.explore_links(edit self) {
  var explored = 0
  while @linked.get(explored) is some(link) {
    explored += 1
    entries = io.walk(link, enter: _ => true, on_failure: (_, _) => {}) catch e {
      if e.reason is :canceled { fail e } else { continue }
    }

    for entry in entries { @reach(entry.stat) }
    for entry in entries {
      if entry.stat.kind is not :link { continue }
      target = (io.stat(entry.path.any_links()) catch _ { none }) else continue
      @reach_through(entry.path, target)
    }
  }
}

// A file with several names counts once.
fn Folder.add(edit self, name: Str, path: Path, stat: io.Stat) {
  id = id_of(stat)
  if stat.kind is not :file or stat.size == 0 or @found.has(id) { return }
  size = Size.of(stat.size) else fail error.other("{name} is too large to watch")
  @found[id] = Found { name, path, stat }
  @inputs.push(Input { name, size })
}

// A new file may be given a removed input's inode. So one that has changed since it was measured
// has to be where it was found.
pub fn Folder.name_of(self, file: io.Stat) -> Text? {
  input = try @found.get(id_of(file))
  if file == input.stat { return input.name }

  there = io.stat(input.path) catch _ { none }  // That's no reason to end a watch.
  if (try there).is_same_file(file) { input.name } else { none }
}

// Why a file mustn't be written.
pub type NotApart { why: LogLine }

pub NotApart is Shown {
  fn text(self) -> LogLine { @why }
}

fn in_input(file: Path) -> NotApart { NotApart { why: "{file} is in the input folder" } }

// Fails if writing this file could damage a recording, or make a file that's taken for one. A
// recording that's linked in also has a name outside the folder.
pub fn Folder.check_apart(self, file: Path) {
  claim if succeeds {
    io.is_within(file, @path) returned false and any io.stat(asked) returned found {
      asked == file and if found is some(stat) { not @reached.has(id_of(stat)) }
    }
  }

  claim if succeeds {
    every link in @linked { io.is_within(file, link) returned false }
  }

  for link in @linked {
    if io.is_within(file, link) {
      fail NotApart { why: "{file} is in the input folder, through {link}" }
    }
  }

  if io.stat(file) is some(stat) and @reached.has(id_of(stat)) { fail in_input(file) }
  check_outside(file, @path)
}

// The part of `check_apart` that can be done before the input is measured.
pub fn check_outside(file: Path, input: Path) {
  claim if succeeds { io.is_within(file, input) returned false }

  if io.is_within(file, input) { fail in_input(file) }
  check_link(file)
}

// Fails for a link to a missing file, since other checks can't tell where writing it would land.
pub fn check_link(file: Path) {
  if file_details.metadata(file, follow: false)?.kind == :link and io.stat(file) is none {
    fail NotApart { why: "{file} is a link to a missing file, which could be in the input folder" }
  }
}
