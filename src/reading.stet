// Measures one open file's own pace, to say how long the rest of it will take.
import ./margins
import ./rounds { Place }
import ./split { Part }
import ./sweep { Look }

// Less than this, and than a thousandth of the file, may be a header that's picked through slowly.
const min_read_bytes = 1 << 20

// A file that has stood still for this long, and for three of its usual steps, is just held open.
const min_idle_seconds = 60.0

// What a file still needs at its own pace: `left` to end this pass, and `per_pass` for another.
// It's in doubt if it has gone back, and so may not be in this pass at all.
pub data Unread { left: Duration, per_pass: Duration, pass: Int, is_in_doubt: Bool }

// The times of two samples in a row.
pub data Interval { from: F64, to: F64 }

data Mark { at: F64, offset: Size, steps: Int = 0 }

// An offset that has only risen. Its pace is measured `since` a mark that moves up each time its
// steps double, so that a slow or a sudden start is soon left out. It may be `left` for a hop.
data Climb { start: Size, since: Mark, next_since: Mark, latest: Mark, left: Interval? = none }

fn Climb.new(at: F64, offset: Size) -> Climb {
  mark = Mark { at, offset }
  Climb { start: offset, since: mark, next_since: mark, latest: mark }
}

fn Climb.observe(edit self, interval: Interval, offset: Size, size: Size) {
  @left = none

  // A leap out of a header that was picked through may be a return to where reading left off.
  has_leapt = @latest.steps > 0 and not @is_reading(size) and not @leads_to(offset)
  if offset < @latest.offset or has_leapt { self = Climb.new(interval.to, offset) }
  if offset == @latest.offset { return }

  if @latest.steps == 0 { @next_since.at = interval.from }  // Waiting to begin isn't its pace.
  @latest = Mark { at: interval.to, offset, steps: @latest.steps + 1 }
  if @latest.steps >= 2 * @next_since.steps { @since = replace(edit @next_since, @latest) }
}

fn Climb.leave(edit self, interval: Interval) { @left = @left else interval }

// Whether it has read on to this offset, and not just returned there from a hop.
fn Climb.leads_to(self, offset: Size) -> Bool {
  @latest.steps > 0 and offset - @latest.offset <= 2 * (@latest.offset - @start)
}

fn Climb.is_reading(self, size: Size) -> Bool {
  @latest.offset - @start > min(size / 1000, min_read_bytes)
}

// Returns none unless the file is being read. It has all of it to read, or else just a `part`.
fn Climb.unread(
  self,
  size: Size,
  now: F64,
  pass: Int,
  is_in_doubt: Bool,
  part: Part? = none,
) -> Unread? {
  if not @is_reading(size) { return none }

  seconds = @latest.at - @since.at
  quiet = now - @latest.at
  if quiet > max(min_idle_seconds, 3.0 * seconds / F64(@latest.steps - @since.steps)) {
    return none
  }

  per_byte = seconds / F64(@latest.offset - @since.offset)
  (start, end) = (part?.start else 0, part?.end else size)
  Unread {
    left: duration_of(@still_needed(F64(end - @latest.offset) * per_byte, now)),
    per_pass: duration_of(F64(end - start) * per_byte),
    pass,
    is_in_doubt,
  }
}

fn duration_of(seconds: F64) -> Duration { Duration.from_float_seconds(seconds) else forever }

// What remains of the seconds that it needed at its latest offset. A hop does none of that work. It
// may have begun just after a sample, unless there was time to end the file before the next.
fn Climb.still_needed(self, seconds: F64, now: F64) -> F64 {
  end = @latest.at + seconds
  left = @left else return end - now
  end - if end > left.to { left.from } else { now }
}

// A move back is measured apart, so that a hop doesn't disturb the pace and a new pass has one.
pub type Reading {
  size: Size,
  place: Place,
  ahead: Climb,
  behind: Climb? = none,
  leapt_at: F64? = none,  // when it moved on from `place`, until that's believed
  moves: Int = 0,
  jumps: Int = 0,                      // moves back, and not to a header
  parts: List<(Part, Climb)>? = none,  // if workers split it, since it ends with the slowest
}

pub fn Reading.new(size: Size, at: F64, place: Place) -> Reading {
  Reading { size, place, ahead: Climb.new(at, place.offset) }
}

pub fn Reading.observe(edit self, interval: Interval, place: Place, look: Look) {
  front = margins.front(@size)
  if @moves > 0 and look.has_arrived and look.lowest > front { @jumps += 1 }
  @moves += 1

  // Until a file's reading is believed, its place follows a hop to the header.
  may_be_hop = place.pass == @place.pass
    and @ahead.is_reading(@size)
    and look.furthest < min(front, @ahead.latest.offset)
  @place = place

  // A pass that has just begun may hop to the header too.
  if edit @behind is some(behind) and behind.is_reading(@size) {
    if look.furthest <= front < behind.latest.offset { return behind.leave(interval) }
  }

  if look.furthest < place.offset or may_be_hop {
    @ahead.leave(interval)
    if look.has_arrived { @behind = Climb.new(interval.to, look.furthest) }
    if edit @behind is some(behind) { behind.observe(interval, look.furthest, @size) }
    return
  }

  if @behind.take() is some(behind) and behind.leads_to(place.offset) { @ahead = behind }

  // A move that's believed late took all the time since it began.
  from = @leapt_at else interval.from
  @leapt_at = if look.furthest > place.offset { from } else { none }
  @ahead.observe(Interval { ..interval, from }, place.offset, @size)
}

pub fn Reading.observe_parts(edit self, interval: Interval, parts: [Part]) {
  before = @parts.take() else []
  @parts = parts.map(part => {
    earlier = before.filter(((was, _)) => was.start == part.start and was.at <= part.at)
    var climb = earlier.max_by(((was, _)) => was.at)?.1 else Climb.new(interval.to, part.at)
    if part.is_away { climb.leave(interval) } else { climb.observe(interval, part.at, @size) }
    (part, climb)
  })
}

pub fn Reading.unread(self, now: F64) -> List<Unread> {
  if @jumps > max(@moves / 4, 1) { return [] }  // Offsets that jump about have no pace.

  if @parts is some(parts) {
    return parts.filter_map(((part, climb)) => {
      climb.unread(@size, now, @place.pass + part.passes_ahead, part.passes_ahead > 0, part)
    })
  }

  ahead = @ahead.unread(@size, now, @place.pass, is_in_doubt: false)
  behind = @behind?.unread(@size, now, @place.pass_in_doubt else @place.pass, is_in_doubt: true)
  [ahead, behind].filter_map(unread => unread)
}
