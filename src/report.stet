// Says what's known of a conversion, and what isn't.
import json { Json }
import printf
import ./doubt
import ./forecast { Forecast, Knowledge }
import ./gauge { Gauge }
import ./phrases { Topic }
import ./progress { Progress }
import ./runs { Shape }
import ./wording { WallClock }
import ./samples { Ending }

const bar_width = 24
pub const label_width = 8

pub data Row { label: Text, text: Text }

// `topic` is a Topic's word. It changes when the forecast changes in kind, and not just in its
// figures.
pub data Report { title: Text, rows: List<Row>, topic: Text }
pub Report is Json

pub fn Report.lines(self) -> List<Text> {
  [copy @title] + @rows.map(row => "  {row.label.pad_end(label_width)}{row.text}")
}

pub fn describe(converter: Str, gauge: Gauge, known: Knowledge, clock: WallClock?) -> Report {
  progress = doubt.progress(gauge, known)
  outlook = forecast.forecast(gauge, progress, known)
  shapes = known.guides(progress?.least_passes else 1).map(guide => copy guide.shape())

  var rows =
    [Row { label: "File", text: file_text(gauge, progress) }] + pass_rows(progress, shapes, known)
  (topic, finish) = finish_text(outlook, progress, clock)
  rows.push(Row { label: phrases.finish_label, text: finish })
  for text in notes(gauge, progress, shapes) { rows.push(Row { label: phrases.note_label, text }) }
  Report { title: title(converter, gauge), rows, topic: topic.word }
}

// All that can be said before a watch's first report.
pub fn opening(converter: Str, gauge: Gauge) -> Report {
  (topic, text) = finish_text(:unknown, none, none)
  Report {
    title: title(converter, gauge),
    rows: [Row { label: phrases.finish_label, text }],
    topic: topic.word,
  }
}

fn title(converter: Str, gauge: Gauge) -> Text {
  workers = if gauge.processes > 1 { ", in {gauge.processes} processes" } else { "" }
  name = printf.replace_control_chars(converter)
  "{name}{phrases.before_age}{wording.seconds(gauge.age())}{workers}"
}

fn percent(part: F64, whole: F64) -> Int { (100.0 * part / whole).to_int_clamped(0, 100) }

fn file_text(gauge: Gauge, progress: Progress?) -> Text {
  tracker = gauge.tracker
  current = tracker.current else return "none seen yet"
  open_files = tracker.open_files()
  name = printf.replace_control_chars(current)
  if not open_files.has(current) { return "{name} was the last one read" }

  bytes = F64(tracker.sweep(current).size)
  size = wording.size(bytes)
  others = if open_files.size > 1 { ", and {open_files.size - 1} more open" } else { "" }
  if progress?.basis != :offsets { return "{name} ({size}){others}" }

  place = gauge.place(current)
  doubt = if place.pass_in_doubt is not none {
    " (it has gone back: a hop, or a new pass?)"
  } else {
    ""
  }

  "{name}, {percent(F64(place.offset), bytes)}% of {size}{doubt}{others}"
}

// A pass that's only inferred may overshoot.
fn pass_to_show(progress: Progress, shapes: [Shape]) -> Int {
  claim result <= progress.pass
  claim if progress.is_of_one_file { result == progress.pass }
  claim if every shape in shapes { shape.passes >= progress.least_passes } {
    result >= min(progress.pass, progress.least_passes)
  }

  if progress.is_of_one_file { return progress.pass }
  min(progress.pass, shapes.map(shape => Int(shape.passes)).max() else progress.pass)
}

fn pass_rows(progress: Progress?, shapes: [Shape], known: Knowledge) -> List<Row> {
  seen = progress else return [Row { label: "Pass", text: "unknown" }]
  most = shapes.map(shape => Int(shape.passes)).max()
  pass = pass_to_show(seen, shapes)
  about = if seen.is_pass_counted { "" } else { "about " }
  of = if seen.is_of_one_file { "of this file alone. The run makes" } else { "of" }

  passes = most else seen.passes_begun()
  done = percent(seen.done.middle(), F64(passes) * seen.scope.bytes)
  bar = "#".repeat(done * bar_width / 100).pad_end(bar_width, '.')
  input = "{seen.scope.files.with_noun("file", "files")} ({wording.size(seen.scope.bytes)})"
  [
    Row { label: "Pass", text: "{about}{pass} {of} {total_text(seen, shapes, known)}" },
    Row {
      label: phrases.read_label,
      text: "[{bar}{phrases.before_percentage}{done}% of {passes.with_noun("pass", "passes")} over {input}",
    },
  ]
}

fn total_text(progress: Progress, shapes: [Shape], known: Knowledge) -> Text {
  counts = shapes.map(shape => Int(shape.passes))
  (some(fewest), some(most)) = (counts.min(), counts.max()) else {
    if known.told is some(told) { return "an unknown number, more than the {told} you gave" }
    if not known.guides(1).is_empty() { return "an unknown number, more than in earlier runs" }
    at_least = if progress.least_passes > progress.pass {
      ", at least {progress.least_passes}"
    } else {
      ""
    }

    return "an unknown number{at_least}"
  }

  if known.told is not none { return "{most}, as you gave" }
  earlier = counts.size.with_noun("earlier run", "earlier runs")
  if fewest == most { "{most}, as in {earlier}" } else { "{fewest} to {most}, as in {earlier}" }
}

fn finish_text(outlook: Forecast, progress: Progress?, clock: WallClock?) -> (Topic, Text) {
  claim (result.0.word is "finish" | "by size") == (outlook is :finish(_) | :finish_by_size(_))

  quiet = wording.seconds(progress?.quiet_seconds else 0.0)
  match outlook {
    :finish(wait) => (:finish, wording.wait(wait, clock))
    :finish_by_size(wait) => (
      :finish_by_size,
      "{wording.wait(wait, clock)}, going only by earlier runs and the input's size",
    )
    :pass_end(wait, another_pass) => {
      is_several = progress is some(seen) and seen.is_file_by_file
      what = if is_several {
        "It will be {phrases.before_folder_end}"
      } else {
        phrases.before_pass_end
      }

      another = "Another pass at this pace would add {wording.duration(another_pass)}."
      (
        :pass_end,
        "unknown without the number of passes. {what}{wording.wait(wait, clock)}. {another}",
      )
    }
    :between_passes =>
      (:between_passes, "unknown. This pass has been read, and another may follow.")
    :closing =>
      (:closing, "unknown. It has read all that was expected, and the rest can't be seen.")
    :overdue => (:overdue, "unknown. It has taken longer than earlier runs would suggest.")
    :stalled => (:stalled, "unknown. It has made no visible {phrases.before_silence}{quiet}.")
    :unknown => (:unknown, "unknown. There's no progress to measure yet.")
  }
}

fn notes(gauge: Gauge, progress: Progress?, shapes: [Shape]) -> List<Text> {
  // The user is told whenever offsets reveal nothing.
  claim if gauge.clarity() is not :clear | :too_soon {
    result.first() is some(note) and note.starts_with("Offsets reveal nothing")
  }

  var notes = List<Text>()
  if why_offsets_fail(gauge) is some(why) { notes.push("{phrases.offsets_reveal_nothing}: {why}.") }

  seen = progress else return notes
  if seen.basis is :read_count {
    notes.push("These figures are rough. They come from its count of bytes read, from any source.")
  } else if gauge.is_attached() {
    notes.push("The work that it did before this watch began is an estimate.")
  }

  if seen.doubt is not none {
    notes.push(
      "The number of passes is in doubt: it may have read other kinds of file before this watch began."
    )
  }

  if seen.has_skims {
    notes.push("Some reading was too fast to follow, and is judged from its count of bytes read.")
  }

  if seen.may_read_others() {
    notes.push(
      "It may yet read {wording.size(seen.scope.other_bytes)} more, in other kinds of file."
    )
  }

  if not seen.is_file_by_file
      and shapes.any(shape => shape.is_even() and shape.passes > seen.pass) {
    notes.push("Later passes are assumed to be as fast as this one.")
  }

  notes
}

fn why_offsets_fail(gauge: Gauge) -> Str? {
  match gauge.clarity() {
    :clear | :too_soon => none
    :nothing_opened => "it hasn't been seen with a file of the input folder open"
    :motionless => "they hardly move, as happens with mmap or pread"
    :fleeting => "files come and go too fast to follow"
    :erratic => "they jump about"
  }
}

pub fn last_words(converter: Str, gauge: Gauge, ending: Ending) -> Text {
  name = printf.replace_control_chars(converter)
  age = wording.seconds(gauge.age())
  match ending {
    :succeeded if gauge.tracker.clarity() is :nothing_opened => "{name} finished after {age}.\n"
      + "It wasn't seen reading the input. If it went into the background, attach to it there."
    :succeeded => "{name} finished after {age}."
    :failed => "{name} failed after {age}."
    :ended => "{name} ended after {age}. Whether it succeeded can't be seen from here."
    :still_running => "{name} is still running after {age}."
  }
}
