// Looks in on watches, and stops those in the background.
import error
import io
import printf
import system
import tasks
import zone
import ./procfs
import ./record { Record, Snapshot }
import ./screen { Screen }
import ./watches { View }

const look_interval = 250ms

pub fn list(folder: Path, is_brief: Bool) {
  claim never uses files except [files.read, io.Folder.lock, io.File.lock]

  records = watches.numbers(folder).filter_map(number => {
    watches.find(folder, number).map(view => describe(view.snapshot(), is_brief)) catch e {
      heading = if is_brief { "{number}" } else { "Watch {number}" }
      printf.replace_control_chars("{heading}: its record can't be read: {e}")
    }
  })

  separator = if is_brief { "\n" } else { "\n\n" }
  Console.print(if records.is_empty() { "No watches." } else { records.join(separator) })
}

// Returns the exit code for how the watch stands.
pub fn show(folder: Path, number: Int, is_brief: Bool) -> u8 {
  claim never uses files except [files.read, io.Folder.lock, io.File.lock]

  conclude(find(folder, number).snapshot(), is_brief)
}

// Shows reports for as long as there's a watch, and then does as `show` does. With no `interval`,
// one report is redrawn in place.
pub fn follow(folder: Path, number: Int, interval: Duration?, is_brief: Bool) -> u8 {
  claim never uses files except [files.read, io.Folder.lock, io.File.lock]
  claim before Screen.update(_) { last Snapshot.standing returned :watched }

  view = find(folder, number)
  var screen = Screen.new(interval, is_brief)
  loop {
    snapshot = view.snapshot()
    if snapshot.standing() is not :watched { return conclude(snapshot, is_brief) }
    screen.update(snapshot.record.sight.at, () => copy snapshot.record.sight.report)
    _ = tasks.sleep(look_interval)
  }
}

// Returns once the watch has ended.
pub fn stop(folder: Path, number: Int) {
  view = find(folder, number)
  var snapshot = view.snapshot()
  if snapshot.standing() is not :watched or snapshot.record.live?.is_background != true {
    fail error.other("watch {number} isn't running in the background")
  }

  watches.tell_to_stop(folder, number)
  while snapshot.has_watcher and not snapshot.is_silent() {
    _ = tasks.sleep(look_interval)
    snapshot = view.snapshot()
  }

  if snapshot.has_watcher and snapshot.record.closing is none {
    fail error.other("watch {number} has fallen silent. It will stop if it wakes")
  }

  Console.print(describe(snapshot, is_brief: false))
}

fn conclude(snapshot: Snapshot, is_brief: Bool) -> u8 {
  claim if succeeds { result == snapshot.standing().exit_code }

  Console.print(describe(snapshot, is_brief))
  snapshot.standing().exit_code
}

fn find(folder: Path, number: Int) -> View {
  view = if watches.numbers(folder).has(number) { watches.find(folder, number) } else { none }
  view else fail error.other("there's no watch {number}")
}

// The number of the watch that has this process as its converter, if any can be found.
pub fn watching(folder: Path, process: procfs.Identity) -> Int? {
  boot_id = procfs.boot_id()
  numbers = watches.numbers(folder) catch _ { [] }
  copy numbers.first_where(number => {
    snapshot = (watches.find(folder, number)?.snapshot() catch _ { none }) else return false
    live = snapshot.record.live else return false
    snapshot.standing() is :watched and live.converter == process and live.boot_id == boot_id
  })
}

fn describe(snapshot: Snapshot, is_brief: Bool) -> Text {
  if is_brief { return snapshot.brief_line() }
  local = zone.local(system.time_zone()) catch _ { zone.Zone.new_utc() }
  snapshot.lines(local, is_still_there(snapshot.record)).join("\n")
}

// Whether the process that was last seen is running, and not just another with its pid.
fn is_still_there(record: Record) -> Bool {
  (some(live), some(eldest)) = (record.live, record.sight.eldest) else return false
  process = procfs.process(eldest.pid) else return false
  process.identity() == eldest and not process.has_exited and procfs.boot_id() == live.boot_id
}
