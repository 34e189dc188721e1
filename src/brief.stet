// Puts a report on one line. It's cut from the full report's own words, so its figures are the
// same, and any record can be shown this way, even one that an older waitup is still keeping.
import printf
import ./phrases { Topic }
import ./report { Report }

// What follows a range: its times of day, or the next sentence.
const range_ends = ascii_set(",.")

pub fn line(full: Report) -> Text {
  // The user is told whenever offsets reveal nothing, in this form too.
  claim every note in full.rows {
    if note.label == "Note" and note.text.starts_with("Offsets reveal nothing") {
      result.ends_with(" (offsets reveal nothing)")
    }
  }

  (name, age) = full.title.cut_last_text(phrases.before_age)
  share = if percentage(full) is some(read) { "{read}% read, " } else { "" }
  caveat = if is_blind(full) { " (offsets reveal nothing)" } else { "" }
  words = "{name} after {(age else "").cut(',').0}: {share}{outlook(full)}"
  printf.replace_control_chars(words) + caveat
}

fn row(full: Report, label: Str) -> Str? {
  (try full.rows.first_where(row => row.label == label)).text
}

fn percentage(full: Report) -> Str? {
  read = try row(full, phrases.read_label)
  (try read.cut_text(phrases.before_percentage).1).cut('%').0
}

fn is_blind(full: Report) -> Bool {
  full.rows.any(row => {
    row.label == phrases.note_label and row.text.starts_with(phrases.offsets_reveal_nothing)
  })
}

fn outlook(full: Report) -> Text {
  // The end of a pass is never passed off as a finishing time.
  claim result.starts_with("done") == (full.topic is "finish" | "by size")

  finish = row(full, phrases.finish_label) else ""
  match Topic.of(full.topic) {
    :finish => "done {finish.cut_in(range_ends).0}"
    :finish_by_size => "done {finish.cut_in(range_ends).0}, going by earlier runs"
    :pass_end if clause_after(finish, phrases.before_pass_end) is some(range) =>
      "finish unknown, this pass ends {range}"
    :pass_end if clause_after(finish, phrases.before_folder_end) is some(range) =>
      "finish unknown, through the folder {range}"
    :between_passes => "finish unknown, another pass may follow"
    :closing => "finish unknown, the rest can't be seen"
    :overdue => "finish unknown, taking longer than earlier runs"
    :stalled if clause_after(finish, phrases.before_silence) is some(quiet) =>
      "finish unknown, no progress for {quiet}"
    :pass_end | :stalled | :unknown => "no progress to measure yet"
  }
}

fn clause_after(text: Str, opening: Str) -> Str? {
  (try text.cut_text(opening).1).cut_in(range_ends).0
}
