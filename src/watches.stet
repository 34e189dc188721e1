// The folder of records. It has a folder for each watch, such as 4.watch, which holds:
// - `lock`, which the watcher keeps locked. The kernel lets go of that however the watcher dies, so
//   no process ID has to be trusted.
// - `record.json`, which survives a power cut. A watch has no number until this is there.
// - `latest.json`, a newer record that isn't synced, so that a busy disk doesn't hold up sampling.
// - `stop`, once a watch has been told to stop. A signal could reach the wrong process.
import error
import file_trees
import io
import json
import ./record { Snapshot, Record }

// Starting a watch takes a moment, so whoever has had its turn for this long is stuck.
const turn_wait = 30s

const others_kept = 10

fn name_of(number: Int) -> Text { "{number}.watch" }

// Lowest first.
fn numbers_in(folder: io.Folder) -> List<Int> {
  folder.list_names()
    .filter_map(name => {
      number = try name.trim_suffix(".watch").to_int()
      if name == name_of(number) { number } else { none }
    })
    .sorted()
}

// One that can't be looked into is taken to have a record, and is reported as damaged.
fn has_record(all: io.Folder, number: Int) -> Bool {
  all.exists("{name_of(number)}/record.json") catch _ { true }
}

// A power cut may take the file away, along with the watcher.
fn is_locked(own: io.Folder) -> Bool {
  file = own.open("lock") catch io.Error { reason: :missing, .. } { return false }
  file.lock(0s, shared: true) catch io.Error { reason: :busy, .. } { return true }
  false
}

// Unless it's running, `written` is when it ended, or when it was last seen if it was lost.
data Recorded { number: Int, is_running: Bool, written: Moment }

fn recorded_in(all: io.Folder) -> List<Recorded> {
  numbers_in(all).filter(number => has_record(all, number)).map(number => {
    is_running = is_locked(all.subfolder(name_of(number))) catch _ { false }
    Recorded { number, is_running, written: last_written(all, number) }
  })
}

// If the record is damaged, its folder still shows when it was saved. One that's gone counts as
// oldest.
fn last_written(all: io.Folder, number: Int) -> Moment {
  latest_record(all.subfolder(name_of(number))).written catch _ {
    folder = all.stat(name_of(number)) catch _ { none }
    folder?.modified.moment() else Moment.epoch()
  }
}

fn Recorded.is_later_than(self, other: Recorded) -> Bool {
  (@written, @number) > (other.written, other.number)
}

// The numbers of the running watches, and of the ten others that ended last.
fn kept(recorded: [Recorded]) -> List<Int> {
  claim every watch in recorded {
    if watch.is_running { result.has(watch.number) }
  }

  recorded
    .filter(watch => {
      watch.is_running
        or recorded.count(other => not other.is_running and other.is_later_than(watch))
          < others_kept
    })
    .map(watch => watch.number)
}

// A watch's own folder, and its lock. Other watches can't start until it has begun or is dropped.
pub type Slot {
  pub readonly number: Int,
  all: io.Folder,
  own: io.Folder,
  lock: io.File,
  turn: io.File,
}

// Finds the next number a slot. If that's dropped before it has begun, the next watch takes it.
pub fn reserve(path: Path) -> Slot {
  if not io.exists(path) { io.make_private_folders(path) }
  all = io.Folder.open_to_edit(path)
  turn = all.open_to_write("watches.lock", durable: false)
  turn.lock(turn_wait)

  number = number_after(numbers_given(all)) else fail error.other("its numbers have run out")
  all.make_folders(name_of(number))
  own = all.subfolder(name_of(number))
  own.save("lock", "locked by the watcher\n", durable: false)  // This fails if the disk is full.
  lock = own.open_to_write("lock", create: false)
  lock.lock(0s)
  Slot { number, all, own, lock, turn }
}

// The last number is also written down, in case its record is removed by hand.
fn numbers_given(all: io.Folder) -> List<Int> {
  var given = numbers_in(all).filter(number => has_record(all, number))
  last = all.read("watches.last") catch io.Error { reason: :missing, .. } { [] }
  if last.trim().to_int() is some(number) { given.push(number) }
  given
}

fn number_after(given: [Int]) -> Int? {
  claim if result is some(next) {
    next >= 1 and (every number in given { number < next }) and (next == 1 or given.has(next - 1))
  }

  max(given.max() else 0, 0).checked_add(1)
}

pub fn Slot.begin(self, record: Record) {
  @all.save("watches.last", "{@number}\n")
  @save(record, is_durable: true)
  remove_old(@all) catch e { Log.line("waitup: old records can't be removed: {e}") }
  @turn.unlock()
}

// Records are only removed as a watch begins. Until then, those that aren't kept aren't shown.
fn remove_old(all: io.Folder) {
  claim before remove(_, number) {
    any recorded_in returned recorded {
      every watch in recorded { not (watch.is_running and watch.number == number) }
    }
  }

  staying = kept(recorded_in(all))
  for number in numbers_in(all) {
    if not staying.has(number) { remove(all, number) }
  }
}

// It only removes files that a watch makes, whatever else has been put there.
fn remove(all: io.Folder, number: Int) {
  if all.stat(name_of(number))?.kind != :folder { return }
  own = all.subfolder(name_of(number))
  _hold = own.lock(0s) catch io.Error { reason: :busy, .. } { return }  // Someone is looking in.
  for name in own.list_names() {
    if name is "record.json" | "latest.json" | "lock" | "stop" or file_trees.is_unfinished(name) {
      own.remove(name, durable: false)
    }
  }

  _ = all.remove_folder_if_empty(name_of(number), durable: false)
}

pub fn Slot.save(self, record: Record, is_durable: Bool) {
  if not is_durable {
    return @own.save("latest.json", json.encode(record), durable: false)
  }

  @own.save("record.json", json.encode(record))
  @own.remove("latest.json", durable: false)
}

pub fn Slot.is_told_to_stop(self) -> Bool { @own.exists("stop") }

pub fn tell_to_stop(path: Path, number: Int) {
  _ = io.Folder.open_to_edit(path).open_to_write("{name_of(number)}/stop", durable: false)
}

// One watch's folder, as others see it.
pub type View { pub readonly number: Int, own: io.Folder, hold: io.Lock }

// The watches whose records are kept, lowest first.
pub fn numbers(path: Path) -> List<Int> { kept(recorded_in(open(path) else return [])) }

// Returns none if there's no such record. It isn't removed while the result is held.
pub fn find(path: Path, number: Int) -> View? {
  all = try open(path)
  own = all.subfolder(name_of(number)) catch io.Error { reason: :missing, .. } { return none }
  hold = own.lock(turn_wait, shared: true)
  if has_record(all, number) { View { number, own, hold } } else { none }
}

fn open(path: Path) -> io.Folder? {
  io.Folder.open_to_read(path) catch io.Error { reason: :missing, .. } { none }
}

pub fn View.has_watcher(self) -> Bool { is_locked(@own) }

// The order matters. Once the watcher is seen to be gone, its record is complete.
pub fn View.snapshot(self) -> Snapshot {
  claim if succeeds and result.has_watcher { io.File.lock failed _ }

  has_watcher = @has_watcher()
  Snapshot { number: @number, record: latest_record(@own), has_watcher, now: Clock.now() }
}

fn latest_record(own: io.Folder) -> Record {
  latest = read_record(own, "latest.json") catch _ { none }  // A power cut may have left it empty.
  synced = read_record(own, "record.json")
  if synced.closing is none { latest else synced } else { synced }
}

fn read_record(own: io.Folder, name: Str) -> Record {
  saved = own.read(name)
  json.decode_saved<Record>(saved) catch e {
    fail error.other("{own.name_of(name)} is damaged: {e}")
  }
}
