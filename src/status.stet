// Looks in on watches, and stops those in the background.
import error
import io
import printf
import system
import tasks
import zone
import ./procfs
import ./record { Look, Record }
import ./screen { Screen }
import ./watches { Entry }

const look_interval = 250ms

pub fn list(folder: Path, is_brief: Bool) {
  claim never uses files except [files.read, io.Folder.lock, io.File.lock]

  records = watches.numbers(folder).filter_map(number => {
    watches.find(folder, number).map(entry => describe(entry.look(), is_brief)) catch e {
      heading = if is_brief { "{number}" } else { "Watch {number}" }
      printf.replace_control_chars("{heading}: its record can't be read: {e}")
    }
  })

  separator = if is_brief { "\n" } else { "\n\n" }
  Console.print(if records.is_empty() { "No watches." } else { records.join(separator) })
}

// Returns the exit code for how the watch stands.
pub fn show(folder: Path, number: Int, is_brief: Bool) -> u8 {
  claim never uses files except [files.read, io.Folder.lock, io.File.lock]

  conclude(find(folder, number).look(), is_brief)
}

// Shows reports for as long as there's a watch, and then does as `show` does. With no `interval`,
// one report is redrawn in place.
pub fn follow(folder: Path, number: Int, interval: Duration?, is_brief: Bool) -> u8 {
  claim never uses files except [files.read, io.Folder.lock, io.File.lock]
  claim before Screen.update(_) { last Look.standing returned :watched }

  entry = find(folder, number)
  var screen = Screen.new(interval, is_brief)
  loop {
    look = entry.look()
    if look.standing() is not :watched { return conclude(look, is_brief) }
    screen.update(look.record.sight.at, () => copy look.record.sight.report)
    _ = tasks.sleep(look_interval)
  }
}

// Returns once the watch has ended.
pub fn stop(folder: Path, number: Int) {
  entry = find(folder, number)
  var look = entry.look()
  if look.standing() is not :watched or look.record.live?.is_background != true {
    fail error.other("watch {number} isn't running in the background")
  }

  watches.tell_to_stop(folder, number)
  while look.has_watcher and not look.is_silent() {
    _ = tasks.sleep(look_interval)
    look = entry.look()
  }

  if look.has_watcher and look.record.closing is none {
    fail error.other("watch {number} has fallen silent. It will stop if it wakes")
  }

  Console.print(describe(look, is_brief: false))
}

fn conclude(look: Look, is_brief: Bool) -> u8 {
  claim if succeeds { result == look.standing().exit_code }

  Console.print(describe(look, is_brief))
  look.standing().exit_code
}

fn find(folder: Path, number: Int) -> Entry {
  entry = if watches.numbers(folder).has(number) { watches.find(folder, number) } else { none }
  entry else fail error.other("there's no watch {number}")
}

// The number of the watch that has this process as its converter, if any can be found.
pub fn watching(folder: Path, process: procfs.Identity) -> Int? {
  boot_id = procfs.boot_id()
  numbers = watches.numbers(folder) catch _ { [] }
  copy numbers.first_where(number => {
    look = (watches.find(folder, number)?.look() catch _ { none }) else return false
    live = look.record.live else return false
    look.standing() is :watched and live.converter == process and live.boot_id == boot_id
  })
}

fn describe(look: Look, is_brief: Bool) -> Text {
  if is_brief { return look.brief_line() }
  local = zone.local(system.time_zone()) catch _ { zone.Zone.new_utc() }
  look.lines(local, is_still_there(look.record)).join("\n")
}

// Whether the process that was last seen is running, and not just another with its pid.
fn is_still_there(record: Record) -> Bool {
  (some(live), some(eldest)) = (record.live, record.sight.eldest) else return false
  process = procfs.process(eldest.pid) else return false
  process.identity() == eldest and not process.has_exited and procfs.boot_id() == live.boot_id
}
