// Prints reports: one whenever the forecast changes in kind, and otherwise at an interval.
import ./report { Report }

// Until then there's nothing to say, and offsets would seem not to move.
const first_report_seconds = 3.0

// A forecast that wavers doesn't fill the log.
const min_gap_seconds = 10.0

const label_width = 8

pub type Screen {
  interval: F64,
  next_look: F64 = first_report_seconds,
  last_printed: (F64, Text)? = none,  // when, and on what topic
}

pub fn Screen.new(interval: Duration) -> Screen { Screen { interval: interval.float_seconds() } }

// Calls `describe` at most once a second.
pub fn Screen.update(edit self, now: F64, describe: fn() -> Report) {
  if now < @next_look { return }
  @next_look = now.floor() + 1.0

  latest = describe()
  if @last_printed is some((at, topic)) {
    wait = if topic == latest.topic { @interval } else { min(@interval, min_gap_seconds) }
    if now.floor() - at < wait { return }
  }

  @last_printed = (now.floor(), latest.topic)
  Console.print(latest.title)
  for row in latest.rows {
    Console.print("  {row.label.pad_end(label_width)}{row.text}")
  }

  Console.print("")
}
