// What a watch leaves for those who look in on it.
import json { Json }
import printf
import ./report { Report }
import ./samples { Ending, Seconds }
import ./wording

// A converter's age at an attach, and the time that it has been watched since.
pub type Age = F64 where 0.0 <= it <= 2e10

// What a watch last saw, `at` seconds after it began.
pub data Sight { converter: Text, at: Seconds, age: Age, report: Report }

// How a watch ended, and the lines that it printed then.
pub data Closing { ending: Ending, lines: List<Text> }

pub data Record { written: Moment, sight: Sight, closing: Closing? = none }
pub Record is Json { is_saved = true }

pub table Standing | exit_code: u8 {
  succeeded        | 0
  failed           | 1
  watched          | 3
  ended            | 4
  unwatched        | 4
}

// A record as it was found at `now`, and whether its watcher was alive.
pub data Look { number: Int, record: Record, has_watcher: Bool, now: Moment }

pub fn Look.standing(self) -> Standing {
  claim (result.exit_code == 0) == (@record.closing?.ending == :succeeded)
  claim (result.exit_code == 1) == (@record.closing?.ending == :failed)
  claim (result.exit_code == 3) == (result is :watched)
  claim (result is :watched)
    == (@has_watcher and @record.closing is none and @now - 1m < @record.written < @now + 1m)

  // A record may seem to come from the future if the clock has been set back.
  is_silent = @now - @record.written >= 1m or @record.written - @now >= 1m
  match @record.closing?.ending {
    none => if @has_watcher and not is_silent { :watched } else { :unwatched }
    some(:succeeded) => :succeeded
    some(:failed) => :failed
    some(:ended) => :ended
    some(:still_running) => :unwatched
  }
}

pub fn Look.lines(self) -> List<Text> {
  sight = @record.sight
  var lines: List<Text> = ["Watch {@number}: a replay"]
  match @standing() {
    :watched => lines.append(sight.report.lines())
    :succeeded | :failed | :ended => lines.extend(@record.closing?.lines else panic("it's over"))
    :unwatched => {
      name = printf.replace_control_chars(sight.converter)
      age = wording.seconds(sight.age)
      lines.push("{name} was last seen running after {age}, and isn't being watched.")
    }
  }

  lines
}
