// Gets a live watch a slot in the folder of records, before any converter is started.
//
// A folder that the user named is refused if it isn't apart from the input. Any other trouble only
// means that no record can be kept. A watch in the foreground is warned of that and goes on, and
// one in the background is refused.
import error
import io
import tasks
import ./folder { Folder, NotApart }
import ./keeper
import ./procfs
import ./watches { Slot }

// There's no `path` if the user named none and has no home.
pub data RecordsFolder { path: Path?, is_named: Bool }

// All that a record needs that could fail.
pub data Booking { slot: Slot, boot_id: Text? }

// Refuses what it can before the input is measured, or any default folder is made. Other trouble is
// left for `book` to report.
pub fn RecordsFolder.check_early(self, input: Path) {
  if @is_named and @path is some(path) {
    folder.check_outside(path, input) catch io.Error(_) {}
  }
}

// Returns none if the watch goes on without a record.
pub fn RecordsFolder.book(self, inputs: Folder, is_background: Bool) -> Booking? {
  claim if succeeds and is_background { result is not none }

  {
    path = @path else fail error.other("HOME isn't set")
    inputs.check_apart(path)
    Booking { boot_id: procfs.boot_id(), slot: watches.reserve(path) }
  } catch e {
    if tasks.is_canceled() or (@is_named and e is NotApart(_)) { fail e }
    if is_background { keeper.refuse("{e}") }
    keeper.warn("{e}")
    none
  }
}
