// Puts sizes and times into words, no more precisely than an estimate deserves.
import printf
import zone
import ./forecast { Wait }

// The time of day where the user is.
pub data WallClock { now: Moment, local: zone.Zone }

pub fn size(bytes: F64) -> Text {
  printf.format_size(bytes.to_int_clamped(0, Int.max_value()), :decimal)
}

pub fn duration(length: Duration) -> Text {
  seconds = length.seconds()
  minutes = seconds / 60
  hours = minutes / 60
  if seconds < 60 { return "{seconds}s" }
  if minutes < 10 and seconds % 60 > 0 { return "{minutes}m {(seconds % 60).zero_pad(2)}s" }
  if minutes < 60 { return "{minutes}m" }
  if hours < 48 { "{hours}h {(minutes % 60).zero_pad(2)}m" } else { "{hours / 24}d {hours % 24}h" }
}

pub fn seconds(count: F64) -> Text {
  duration(Duration.from_float_seconds(count) else panic("a watch's times are bounded"))
}

// Each step is no finer than what `duration` shows of such a length.
fn rounding_step(length: Duration) -> Duration {
  claim result > 0s

  if length < 1m {
    1s
  } else if length < 9m {
    10s
  } else if length < 2h {
    1m
  } else if length < 47h {
    5m
  } else {
    1h
  }
}

// The ends are rounded outward, so the words never promise more than the estimate does.
fn rounded(left: Wait) -> (Duration, Duration) {
  claim if left.longest <= forever { result.0 <= left.shortest and result.1 >= left.longest }

  (
    left.shortest.round_down(rounding_step(left.shortest)),
    left.longest.round_up(rounding_step(left.longest)),
  )
}

pub fn wait(left: Wait, clock: WallClock?) -> Text {
  (shortest, longest) = rounded(left)
  lengths = if shortest == 0s {
    "within {duration(longest)}"
  } else {
    "in {duration(shortest)} to {duration(longest)}"
  }

  wall = clock else return lengths
  if longest < 2m { return lengths }
  latest = time_of_day(wall.now + longest + 59s, wall)
  if shortest == 0s { return "{lengths}, by {latest}" }
  "{lengths}, between {time_of_day(wall.now + shortest, wall)} and {latest}"
}

fn time_of_day(moment: Moment, clock: WallClock) -> Text {
  is_today = clock.local.format("%F", moment) == clock.local.format("%F", clock.now)
  pattern = if is_today {
    "%H:%M"
  } else if moment - clock.now < 144h {
    "%a %H:%M"
  } else {
    "%F %H:%M"
  }

  clock.local.format(pattern, moment)
}

expect [59s, 61s, 120s, 11m, 362m, 50h].map(length => duration(length))
  == ["59s", "1m 01s", "2m", "11m", "6h 02m", "2d 2h"]

expect wait(Wait { shortest: 0.5s, longest: 4.2s }, none) == "within 5s"
expect wait(Wait { shortest: 119s, longest: 121m }, none) == "in 1m 50s to 2h 05m"

test "a time after midnight names its day" {
  clock = WallClock { now: Moment.epoch() + 22h, local: zone.Zone.new_utc() }
  expect wait(Wait { shortest: 90m, longest: 150m }, clock)
    == "in 1h 30m to 2h 30m, between 23:30 and Fri 00:30"
}
