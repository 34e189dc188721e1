// Looks in on watches.
import error
import printf
import ./watches { Entry }

pub fn list(folder: Path) {
  records = watches.numbers(folder).filter_map(number => {
    watches.find(folder, number)?.look().lines().join("\n") catch e {
      printf.replace_control_chars("Watch {number}: its record can't be read: {e}")
    }
  })

  Console.print(if records.is_empty() { "No watches." } else { records.join("\n\n") })
}

// Returns the exit code for how the watch stands.
pub fn show(folder: Path, number: Int) -> u8 {
  look = find(folder, number).look()
  Console.print(look.lines().join("\n"))
  look.standing().exit_code
}

fn find(folder: Path, number: Int) -> Entry {
  entry = if watches.numbers(folder).has(number) { watches.find(folder, number) } else { none }
  entry else fail error.other("there's no watch {number}")
}
