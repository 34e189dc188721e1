// Shows reports. A terminal has one that's redrawn in place. A log gets a new one at an interval,
// and whenever the forecast changes in kind.
import unicode
import unix
import ./brief
import ./report { Report, label_width }

// Until then there's nothing to say, and offsets would seem not to move.
const first_report_seconds = 3.0

// A forecast that wavers doesn't fill the log.
const min_gap_seconds = 10.0

pub type Screen {
  interval: F64?,  // none to redraw
  is_brief: Bool,
  lines_drawn: Size = 0,
  next_look: F64 = first_report_seconds,
  last_printed: (F64, Text)? = none,    // when, and on what topic
  pub readonly latest: Report? = none,  // whether or not it was printed
}

pub fn Screen.new(interval: Duration?, is_brief: Bool) -> Screen {
  Screen { interval: interval.map(time => time.float_seconds()), is_brief }
}

// Calls `describe` at most once a second.
pub fn Screen.update(edit self, now: F64, describe: fn() -> Report) {
  // A brief line is made from the full report that's kept for the record.
  claim every full: Report {
    if brief.line(full) called { @latest == full }
  }

  if now < @next_look { return }
  @next_look = now.floor() + 1.0

  latest = describe()
  @show(now, latest)
  @latest = latest
}

fn Screen.show(edit self, now: F64, latest: Report) {
  interval = @interval else return @redraw(latest)
  if @last_printed is some((at, topic)) {
    wait = if topic == latest.topic { interval } else { min(interval, min_gap_seconds) }
    if now.floor() - at < wait { return }
  }

  @last_printed = (now.floor(), latest.topic)
  if @is_brief { return Console.print(brief.line(latest)) }
  for line in latest.lines() { Console.print(line) }
  Console.print("")
}

fn Screen.redraw(edit self, latest: Report) {
  columns = if Terminal.size(:output) is :ok(width, _) and width > 0 { width } else { 80 }
  lines = if @is_brief { wrap(brief.line(latest), columns - 1) } else { fit(latest, columns) }
  erase = if @lines_drawn > 0 { "\r\u{1b}[{@lines_drawn}A\u{1b}[J" } else { "" }
  Console.print(erase + lines.join("\n"))
  @lines_drawn = lines.size
}

// No line may wrap by itself, or the next redraw wouldn't erase all of this one.
fn fit(latest: Report, columns: Int) -> List<Text> {
  var lines: List<Text> = [latest.title]
  for row in latest.rows {
    for index, part in wrap(row.text, columns - label_width - 3) {
      label = if index == 0 { row.label[..] } else { "" }
      lines.push("  {label.pad_end(label_width)}{part}")
    }
  }

  lines.map(line => unicode.truncate(line, columns - 1))
}

// A word that's too long for a line is a file's path, whose end says the most.
fn wrap(text: Str, columns: Int) -> List<Text> {
  var lines = List<Text>(), line = ""
  for word in text.words() {
    if not line.is_empty() and unicode.display_width("{line} {word}") > columns {
      lines.push(replace(edit line, ""))
    }

    if not line.is_empty() { line += " " }
    line += unicode.truncate_start(word, columns)
  }

  lines + [line]
}

test "rows are wrapped to the terminal, and a long path keeps its end" {
  rows = [report.Row { label: "File", text: "2026/july/line-0412.raw, 63% of 2.1 GB" }]
  expect fit(Report { title: "sonarconv has run for 6h 02m already", rows, topic: "" }, 30)
    == ["sonarconv has run for 6h 02m…", "  File    …uly/line-0412.raw,", "          63% of 2.1 GB"]
}
