// Reads what Linux shows of other processes. Nothing here opens a file that they have open.
import io
import json { Json }
import system

// Linux gives start times in hundredths of a second on every common architecture.
const tick = 10ms

pub data Process { pid: Int, parent: Int, group: Int, session: Int, started: Int, has_exited: Bool }

// This names one process until the machine is restarted, even after its pid is reused.
pub data Identity { pid: Int, started: Int }
pub Identity is Json

pub fn Process.identity(self) -> Identity { Identity { pid: @pid, started: @started } }

pub fn Process.time_after_boot(self) -> Duration { @started * tick }

pub data OpenFile { fd: Int, name: Text, offset: Size }

// Any process may end, or hide itself, between two calls.
fn is_out_of_sight(failure: io.Error) -> Bool {
  failure.reason is :missing | :denied | :not_folder | :other
}

// The texts that describe a process. /proc/7/fd/3 isn't one of them, since it's the file itself.
type Account = stat | cmdline | io | fdinfo(fd: Int)

fn account_path(pid: Int, account: Account) -> Path {
  match account {
    :stat => "/proc/{pid}/stat"
    :cmdline => "/proc/{pid}/cmdline"
    :io => "/proc/{pid}/io"
    :fdinfo(fd) => "/proc/{pid}/fdinfo/{fd}"
  }
}

fn read(pid: Int, account: Account) -> List<u8>? {
  io.read(account_path(pid, account)) catch e {
    if is_out_of_sight(e) { return none } else { fail e }
  }
}

fn boot_id_path() -> Path { "/proc/sys/kernel/random/boot_id" }

// This is different each time that the machine is started.
pub fn boot_id() -> Text? {
  id = io.read(boot_id_path()) catch e {
    if is_out_of_sight(e) { return none } else { fail e }
  }

  id.trim().utf8_lossy()
}

fn numbered_names(folder: Path) -> List<Int> {
  io.list_names(folder).filter_map(name => name.to_int())
}

pub fn pids() -> List<Int> { numbered_names("/proc") }

pub fn process(pid: Int) -> Process? { parse_stat(pid, try read(pid, :stat)) }

fn parse_stat(pid: Int, stat: [u8]) -> Process? {
  // The name comes first, in parentheses, and may contain anything.
  fields = (try stat.cut_last(')').1).words().list()
  if fields.size < 20 { return none }

  // A process whose first thread has exited looks like a zombie while its others run.
  threads = try fields[17].to_int()
  Process {
    pid,
    parent: try fields[1].to_int(),
    group: try fields[2].to_int(),
    session: try fields[3].to_int(),
    started: try fields[19].to_int(),
    has_exited: fields[0][0] is 'Z' | 'X' and threads <= 1,
  }
}

pub fn command_line(pid: Int) -> List<Text> {
  words = read(pid, :cmdline) else return []
  words.split(0).filter(word => not word.is_empty()).map(word => word.utf8_lossy())
}

// This includes its threads, and the children that it has waited for.
pub fn bytes_read(pid: Int) -> Size? {
  Size.of(try (try field(try read(pid, :io), "rchar:")).to_int())
}

fn field(text: [u8], name: Str) -> [u8]? {
  for line in text.split('\n') {
    if line.strip_prefix(name) is some(value) { return value.trim() }
  }

  none
}

// Fails if this user may not look at the process's descriptors.
pub fn check_access(pid: Int) { _ = numbered_names("/proc/{pid}/fd") }

// The files that the process has open for reading, of those that `name_of` knows.
pub fn open_files(pid: Int, name_of: fn(io.Stat) -> Text?) -> List<OpenFile> {
  descriptors = numbered_names("/proc/{pid}/fd") catch e {
    if is_out_of_sight(e) { return [] } else { fail e }
  }

  descriptors.filter_map(fd => {
    // Outputs are passed over first, since on NFS even a stat would make the kernel flush them.
    _ = try read_offset(pid, fd)
    file = try file_at(pid, fd)
    name = try name_of(file)

    // The descriptor may be reused at any moment, so an offset counts only if the same file was
    // there before and after.
    offset = try read_offset(pid, fd)
    if (try file_at(pid, fd)).is_same_file(file) { OpenFile { fd, name, offset } } else { none }
  })
}

fn file_at(pid: Int, fd: Int) -> io.Stat? {
  link: Path = "/proc/{pid}/fd/{fd}"
  io.stat(link.any_links()) catch e {
    if is_out_of_sight(e) { return none } else { fail e }
  }
}

fn read_offset(pid: Int, fd: Int) -> Size? { parse_fdinfo(try read(pid, :fdinfo(fd))) }

// Returns none for a descriptor that can only write.
fn parse_fdinfo(info: [u8]) -> Size? {
  flags = try (try field(info, "flags:")).parse_digits(8)
  if (flags & 3) == 1 { return none }
  Size.of(try (try field(info, "pos:")).to_int())
}

test "a process's name can't confuse its other fields" {
  stat = "7 (a) Z 9 (b) S 1 5 4 0 -1 0 0 0 0 0 2 4 0 0 20 0 1 0 3551 5120000 971\n"
  expect parse_stat(7, stat)
    == Process { pid: 7, parent: 1, group: 5, session: 4, started: 3551, has_exited: false }
  expect parse_stat(7, stat.replace(" S ", " Z "))?.has_exited == true
  expect parse_stat(7, stat.replace(" S ", " Z ").replace("20 0 1", "20 0 3"))?.has_exited == false
  expect parse_stat(7, each("", "7 (a) S 1")) is none
}

expect parse_fdinfo("pos:\t5000000000\nflags:\t0100000\nmnt_id:\t32\n") == 5_000_000_000
expect parse_fdinfo("pos:\t12\nflags:\t0100002\n") == 12
expect parse_fdinfo("pos:\t12\nflags:\t0102001\n") is none
