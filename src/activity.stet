// Says whether a converter has stopped, and since when.
//
// One that's stuck may still show signs of life. Its offsets may go over the same spots, which is a
// rut, or its count of bytes read may trickle on. Neither ends a silence.
import ./pauses { Pauses }
import ./reading { Interval }
import ./rut { Rut }
import ./samples { Handle }
import ./silence { Silence }
import ./timeline { Timeline, min_pace_seconds }
import ./tracker { Clarity, Tracker }

// A count that rises by under 1 MiB a minute only trickles, if that's under a hundredth of its pace
// or its offsets are going nowhere.
const trickle_per_second = 1_048_576.0 / 60.0
const trickle_share = 0.01

// How the converter's offsets behave. A rut says nothing about that.
pub data Manner { clarity: Clarity = :nothing_opened, glimpsed_share: F64 = 0.0 }

pub type Activity {
  pub readonly last_move: F64 = 0.0,  // of an offset, or in quick reading
  rut: Rut,
  last_manner: Manner = Manner {},  // as it was when offsets last got somewhere
  flow: Timeline,                   // the count, leaving out its startup and trickles
  pub readonly offset_pauses: Pauses = Pauses.new(),
  pub readonly count_pauses: Pauses = Pauses.new(),
}

pub fn Activity.new(at: F64) -> Activity {
  Activity { rut: Rut.new(at), flow: Timeline.new(at, 0.0) }
}

pub fn Activity.note_move(edit self, at: F64) { @last_move = at }

// The count of bytes read has risen by so much, in the `seconds` since it last did.
pub fn Activity.observe_count(
  edit self,
  interval: Interval,
  rise: F64,
  seconds: F64,
  is_starting: Bool,
) {
  flowed = @flow.gained()
  is_flowing = not is_starting and not @is_trickle(interval.to, rise, seconds)
  @flow.record(interval.to, if is_flowing { flowed + rise } else { flowed })
  if @flow.gained() > flowed { @count_pauses.note_read(interval) }
}

fn Activity.is_trickle(self, now: F64, rise: F64, seconds: F64) -> Bool {
  flowed = @flow.gained()
  pace = @flow.stretch(@flow.last_advance(), flowed, 0.0)
  has_slowed = rise * pace.seconds < trickle_share * flowed * seconds
  is_circling = @last_move - @rut.last_progress(now) > min_pace_seconds
  rise < trickle_per_second * seconds and (has_slowed or is_circling)
}

// `tracker` has already seen these handles. They may have shown more reading, and so may skims.
pub fn Activity.observe_offsets(
  edit self,
  interval: Interval,
  handles: [Handle],
  tracker: Tracker,
  has_advanced: Bool,
  has_skimmed: Bool,
) {
  now = interval.to
  has_moved = @rut.observe(now, handles, tracker, has_advanced)
  if has_moved or has_skimmed { @offset_pauses.note_read(interval) }
  if has_skimmed and @flow.last_advance() == now { @rut.note_quick_reading(now) }
}

pub fn Activity.is_getting_somewhere(self, now: F64) -> Bool { @rut.last_progress(now) == now }

// Call this whenever it's getting somewhere.
pub fn Activity.note_manner(edit self, manner: Manner) { @last_manner = manner }

// Whether its offsets have only gone over the same spots, for as long as it takes to stall.
// `by_offsets` is the work that they've shown.
pub fn Activity.is_in_rut(self, now: F64, by_offsets: Timeline) -> Bool {
  timeline = if @last_manner.clarity is :clear { by_offsets } else { @flow }
  Silence.new(@rut.last_progress(now), now, timeline).is_hidden_stall(@last_move)
}

// Returns none unless it's in a rut. By then, it's no longer too soon to judge its offsets.
pub fn Activity.manner_before_rut(self, now: F64, by_offsets: Timeline) -> Manner? {
  if not @is_in_rut(now, by_offsets) { return none }
  if @last_manner.clarity is :too_soon {
    Manner { ..@last_manner, clarity: :motionless }
  } else {
    @last_manner
  }
}

// The silence of a converter that's followed by its offsets.
pub fn Activity.silence_of_offsets(self, now: F64, by_offsets: Timeline) -> Silence {
  since = if @is_in_rut(now, by_offsets) { @rut.last_progress(now) } else { @last_move }
  Silence.new(since, now, by_offsets)
}

// The silence of one that's followed by its count of bytes read, which has risen as `by_count`
// shows. Offsets that never moved can't show that a rising count is a retry.
pub fn Activity.silence_of_count(
  self,
  now: F64,
  by_offsets: Timeline,
  by_count: Timeline,
) -> Silence {
  is_retrying = @is_in_rut(now, by_offsets)
    and (@last_manner.clarity is :fleeting | :erratic or @rut.is_past_header())
  progressed = @rut.last_progress(now)
  since = if is_retrying { progressed } else { max(progressed, @flow.last_advance()) }
  stuck = Silence.new(since, now, @flow)

  last_rise = by_count.last_advance()
  if stuck.is_hidden_stall(last_rise) { stuck } else { Silence.new(last_rise, now, by_count) }
}
