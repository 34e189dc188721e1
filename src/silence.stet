// How long a converter has gone without progress, and whether that's a stall.
import ./timeline { Timeline, min_pace_seconds }

const min_stall_seconds = 60.0

// `usual_seconds` is the time in which it would usually advance several times.
pub data Silence { since: F64, seconds: F64, usual_seconds: F64 }

// `timeline` shows how often it advanced before.
pub fn Silence.new(since: F64, now: F64, timeline: Timeline) -> Silence {
  Silence { since, seconds: now - since, usual_seconds: timeline.several_advances() }
}

pub fn Silence.is_unusual(self) -> Bool { @seconds > @usual_seconds }

pub fn Silence.is_stall(self) -> Bool { @is_unusual() and @seconds > min_stall_seconds }

// Whether it's a stall that signs of life would hide, if they went on until `active`. A last move
// or two as the converter stops hides nothing.
pub fn Silence.is_hidden_stall(self, active: F64) -> Bool {
  active - @since > min_pace_seconds and @is_stall()
}

test "a stall takes a minute, and three of the longest gaps between advances" {
  (gap, limit) = each((1.0, 60.0), (30.0, 90.0))
  var timeline = Timeline.new(0.0, 0.0)
  timeline.record(gap, 1000.0)
  expect not Silence.new(gap, gap + limit, timeline).is_stall()
  expect Silence.new(gap, gap + limit + 1.0, timeline).is_stall()
}
