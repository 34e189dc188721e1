import file_details
import system { FakeDisk }

with Fs, Disk, FileInfo, FileControl = FakeDisk.new()

test "every file below the folder counts once, and so does a linked one" {
  io.make_folders("in/july")
  for (name, text) in [("a", "123"), ("empty", "")] { io.save("in/july/{name}", text) }
  io.save("elsewhere", "12345")
  file_details.make_symlink("../elsewhere", "in/linked")
  file_details.make_symlink("july/a", "in/same")
  file_details.make_symlink("nowhere", "in/broken")
  expect survey("in", none).inputs
    == [Input { name: "july/a", size: 3 }, Input { name: "linked", size: 5 }]
  expect survey("elsewhere", none).inputs == [Input { name: "elsewhere", size: 5 }]
}

test "files written since the converter began are its output" {
  io.make_folders("in")
  for (name, seconds) in [("before", 10), ("during", 30), ("future", 90)] {
    io.save("in/{name}", "x")
    time = system.FileTime.from_seconds(seconds)
    file_details.set_times("in/{name}", time, time)
  }

  folder = survey("in", (Moment.from_seconds(20), Moment.from_seconds(40)))
  expect folder.inputs.map(input => copy input.name) == ["before", "future"]
}

test "a missing or empty folder is refused" {
  expect survey("in", none) fails io.Error { reason: :missing, .. }
  io.make_folders("in")
  expect survey("in", none) fails error.Error { .. }
}

test "a file to write is refused if it's in the folder, or is a recording by any name" {
  io.make_folders("in")
  files: List<Path> = ["in/a", "elsewhere", "other"]
  for file in files { io.save(file, "123") }
  file_details.make_symlink("../elsewhere", "in/linked")
  file_details.make_symlink("in/a", "alias")

  folder = survey("in", none)
  refused: List<Path> = ["in/a", "in/new", "in/linked", "elsewhere", "alias"]
  for file in refused { expect folder.check_apart(file) fails NotApart { .. } }
  allowed: List<Path> = ["other", "new", "in.log"]
  for file in allowed { expect folder.check_apart(file) succeeds }
}

test "a file to write is refused if it links to one in the folder that doesn't exist yet" {
  io.make_folders("in")
  io.save("in/a.raw", "123")
  file_details.make_symlink("in/new.raw", "lg")
  expect survey("in", none).check_apart("lg") fails NotApart { .. }
}

test "writing a file that's accepted never changes the inputs, whatever links lead to it" {
  io.make_folders("in/july")
  io.make_folders("out")
  io.save("in/a", "123")
  io.save("out/log", "")
  file_details.make_symlink("in/july", "month")

  targets: List<Path> = [
    "out/log", "out/new", "in/a", "in/new", "in/july/new", "month/new", "month/../new",
  ]
  var file = copy targets[each(0..targets.size)]
  links: List<Path> = ["first", "second"]
  for link in links[..each(0..3)] { file_details.make_symlink(replace(edit file, link), link) }

  folder = survey("in", none)
  folder.check_apart(file) catch NotApart(_) { return }
  file_details.append(file, "output", 0o666)
  expect survey("in", none).inputs == folder.inputs
}

type Number = Int where 0 <= it <= 3

// A link in one of four folders, to another of them or to a file there.
data Link { from: Number, to: Number, is_to_file: Bool }

// What someone who looks through this folder, and follows its links, can find.
fn browse(folder: Path, edit visited: Set<Text>) -> List<(Text, List<u8>)> {
  if not visited.add(io.real_path(folder)) { return [] }

  var found = List<(Text, List<u8>)>()
  for name in io.list_names(folder) {
    path = system.any_path("{io.real_path(folder)}/{name}")
    is_folder = io.stat(path)?.kind == :folder
    found += if is_folder { browse(path, edit visited) } else { [(path.display(), io.read(path))] }
  }

  found
}

fn browse_input() -> List<(Text, List<u8>)> {
  var visited = Set<Text>()
  browse("d0", edit visited)
}

test "a file is refused just if writing it would change what can be found through the input" (
  links: [Link],
  start: Number,
  turns: [Number],
) {
  for number in 0..4 {
    io.make_folders("d{number}/sub")
    io.save("d{number}/old", "123")
    io.save("d{number}/empty", "")
  }

  leaf = each("old", "empty", "sub/new")
  for index, link in links.first_items(6) {
    target = if link.is_to_file {
      "d{link.to}/{leaf.replace("sub/new", "old")}"
    } else {
      "d{link.to}"
    }

    file_details.make_symlink(system.any_path("../../{target}"), "d{link.from}/sub/link{index}")
  }

  // It's spelled by way of whichever links there are.
  var spelling = "d{start}", at = start
  for turn in turns.first_items(3) {
    link = links.get(turn) else continue
    if link.from != at or link.is_to_file { continue }
    spelling += "/sub/link{turn}"
    at = link.to
  }

  file = system.any_path("{spelling}/{leaf}")
  var is_refused = false
  survey("d0", none).check_apart(file) catch NotApart(_) { is_refused = true }

  before = browse_input()
  file_details.append(file, "output", 0o666)
  expect is_refused == (browse_input() != before)
}

type Fate = kept | grown | renamed | removed

test "an open file is named as a recording only if it is that one, whatever became of it" (
  fates: [Fate; 3],
) {
  io.make_folders("in")
  for number in 0..3 { io.save("in/{number}", "123") }
  folder = survey("in", none)

  for number, fate in fates {
    var path: Path = "in/{number}"
    inode = io.stat(path)?.inode else panic("it was saved")
    match fate {
      :kept => {}
      :grown => file_details.append(path, "4", 0o666)
      :renamed => io.rename(replace(edit path, "done"), "done")
      :removed => {
        io.remove(replace(edit path, "output"))
        io.save(path, "converted")
      }
    }

    // A new file may be given a removed one's inode.
    open = io.Stat { ..(io.stat(path) else panic("it's there")), inode }
    expected: Text? = if fate is :removed { none } else { "{number}" }
    expect folder.name_of(open) == expected
  }
}
