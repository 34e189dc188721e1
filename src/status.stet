// Looks in on watches.
import error
import printf
import system
import tasks
import zone
import ./procfs
import ./record { Look, Record }
import ./screen { Screen }
import ./watches { Entry }

const look_interval = 250ms

pub fn list(folder: Path) {
  records = watches.numbers(folder).filter_map(number => {
    watches.find(folder, number).map(entry => describe(entry.look())) catch e {
      printf.replace_control_chars("Watch {number}: its record can't be read: {e}")
    }
  })

  Console.print(if records.is_empty() { "No watches." } else { records.join("\n\n") })
}

// Returns the exit code for how the watch stands.
pub fn show(folder: Path, number: Int) -> u8 { conclude(find(folder, number).look()) }

// Shows reports for as long as there's a watch, and then does as `show` does. With no `interval`,
// one report is redrawn in place.
pub fn follow(folder: Path, number: Int, interval: Duration?) -> u8 {
  entry = find(folder, number)
  var screen = Screen.new(interval)
  loop {
    look = entry.look()
    if look.standing() is not :watched { return conclude(look) }
    screen.update(look.record.sight.at, () => copy look.record.sight.report)
    _ = tasks.sleep(look_interval)
  }
}

fn conclude(look: Look) -> u8 {
  Console.print(describe(look))
  look.standing().exit_code
}

fn find(folder: Path, number: Int) -> Entry {
  entry = if watches.numbers(folder).has(number) { watches.find(folder, number) } else { none }
  entry else fail error.other("there's no watch {number}")
}

// The number of the watch that has this process as its converter, if any can be found.
pub fn watching(folder: Path, process: procfs.Identity) -> Int? {
  boot_id = procfs.boot_id()
  numbers = watches.numbers(folder) catch _ { [] }
  copy numbers.first_where(number => {
    look = (watches.find(folder, number)?.look() catch _ { none }) else return false
    live = look.record.live else return false
    look.standing() is :watched and live.converter == process and live.boot_id == boot_id
  })
}

fn describe(look: Look) -> Text {
  local = zone.local(system.time_zone()) catch _ { zone.Zone.new_utc() }
  look.lines(local, is_still_there(look.record)).join("\n")
}

// Whether the process that was last seen is running, and not just another with its pid.
fn is_still_there(record: Record) -> Bool {
  (some(live), some(eldest)) = (record.live, record.sight.eldest) else return false
  process = procfs.process(eldest.pid) else return false
  process.identity() == eldest and not process.has_exited and procfs.boot_id() == live.boot_id
}
