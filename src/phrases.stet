// The words that report.stet writes, and that brief.stet finds a report's figures by.
//
// Records hold reports in these words. So if one changes, the records that are already kept lose
// part of their brief lines, and a test in brief.tests fails.

// A report's kind of forecast. `word` is how a record has it.
pub table Topic  | word: Str {
  finish         | "finish"
  finish_by_size | "by size"
  pass_end       | "pass"
  between_passes | "between"
  closing        | "closing"
  overdue        | "overdue"
  stalled        | "stalled"
  unknown        | "unknown"
}

// A record that was edited by hand may have any word.
pub fn Topic.of(word: Str) -> Topic {
  copy Topic.all.first_where(topic => topic.word == word) else :unknown
}

pub const read_label = "Read"
pub const finish_label = "Finish"
pub const note_label = "Note"

// Each of these comes just before a figure.
pub const before_age = " has run for "
pub const before_percentage = "] "
pub const before_pass_end = "This pass ends "
pub const before_folder_end = "through the folder "
pub const before_silence = "progress for "

// A note begins with this.
pub const offsets_reveal_nothing = "Offsets reveal nothing"
