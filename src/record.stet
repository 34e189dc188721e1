// What a watch leaves for those who look in on it.
import json { Json }
import printf
import shlex
import system
import zone
import ./brief
import ./procfs { Identity }
import ./report { Report }
import ./samples { Ending, Seconds }
import ./wording

// A converter's age at an attach, and the time that it has been watched since.
pub type Age = F64 where 0.0 <= it <= 2e10

// What a watch of a real process has, and a replay hasn't. `input` is a full path, and `options`
// are the words that another watch needs to be like this one.
pub data Live {
  input: Text,
  boot_id: Text?,
  converter: Identity,
  begun: Moment,
  is_background: Bool,
  options: List<Text> = [],
}

// What a watch last saw, `at` seconds after it began. `eldest` is the process to attach to.
pub data Sight { converter: Text, at: Seconds, age: Age, report: Report, eldest: Identity? = none }

// How a watch ended, and the lines that it printed then.
pub data Closing { ending: Ending, lines: List<Text> }

pub data Record { written: Moment, live: Live?, sight: Sight, closing: Closing? = none }
pub Record is Json { is_saved = true }

pub table Standing | exit_code: u8 {
  succeeded        | 0
  failed           | 1
  watched          | 3
  ended            | 4
  unwatched        | 4
}

// A record as it was found at `now`, and whether its watcher was alive.
pub data Snapshot { number: Int, record: Record, has_watcher: Bool, now: Moment }

// A record may seem to come from the future if the clock has been set back.
pub fn Snapshot.is_silent(self) -> Bool {
  @now - @record.written >= 1m or @record.written - @now >= 1m
}

pub fn Snapshot.standing(self) -> Standing {
  claim (result.exit_code == 0) == (@record.closing?.ending == :succeeded)
  claim (result.exit_code == 1) == (@record.closing?.ending == :failed)
  claim (result.exit_code == 3)
    == (@has_watcher and @record.closing is none and -1m < @now - @record.written < 1m)

  match @record.closing?.ending {
    none => if @has_watcher and not @is_silent() { :watched } else { :unwatched }
    some(:succeeded) => :succeeded
    some(:failed) => :failed
    some(:ended) => :ended
    some(:still_running) => :unwatched
  }
}

// `is_still_there` says whether the process that was last seen is still running.
pub fn Snapshot.lines(self, local: zone.Zone, is_still_there: Bool) -> List<Text> {
  claim if @standing() is not :watched { Report.lines never called }

  Record { written, live, sight, closing } = @record
  var lines: List<Text> = ["Watch {@number}: {subject(live, local)}"]
  match @standing() {
    :watched => lines.append(sight.report.lines())
    :succeeded | :failed | :ended => {
      lines.extend(closing?.lines else panic("it's over"))
      if live is not none { lines.push("It ended on {date_and_time(written, local)}.") }
    }
    :unwatched => {
      lines.push(last_seen(sight))
      if is_still_there and live is some(watch) and sight.eldest is some(process) {
        lines.push(how_to_attach(watch.options, watch.input, process.pid))
      }
    }
  }

  lines
}

pub fn Snapshot.brief_line(self) -> Text {
  claim if @standing() is not :watched { brief.line never called }

  words = match @standing() {
    :watched => brief.line(@record.sight.report)
    :succeeded | :failed | :ended => {
      // What a watch said at once may be several lines.
      closing = (@record.closing?.lines else panic("it's over")).join("\n")
      copy closing.cut('\n').0
    }
    :unwatched => last_seen(@record.sight)
  }

  "{@number}: {words}"
}

fn last_seen(sight: Sight) -> Text {
  name = printf.replace_control_chars(sight.converter)
  "{name} was last seen running after {wording.seconds(sight.age)}, and isn't being watched."
}

fn subject(live: Live?, local: zone.Zone) -> Text {
  watch = live else return "a replay"
  input = printf.replace_control_chars(watch.input)
  "{input}, process {watch.converter.pid}, begun {date_and_time(watch.begun, local)}"
}

fn date_and_time(moment: Moment, local: zone.Zone) -> Text { local.format("%-d %b %H:%M", moment) }

pub fn how_to_attach(options: [Text], input: Str, pid: Int) -> Text {
  words = options.map(word => shell_word(word)) + [shell_word(input)]
  "To watch it again: waitup attach {words.join(" ")} {pid}"
}

// A name that isn't UTF-8, or has control characters, couldn't be copied from a terminal as it is.
// But a shell would drop a newline from the end of what printf gives.
fn shell_word(word: Str) -> Text {
  bytes = system.encode_file_name(word) else return shlex.quote(word)
  is_plain = bytes.utf8() is not none and bytes.all(byte => byte >= ' ' or byte == '\n')
  if is_plain or word.ends_with("\n") { return shlex.quote(word) }
  "\"$(printf '{bytes.map(byte => "\\{Int(byte).to_radix(8, 3)}").join("")}')\""
}
