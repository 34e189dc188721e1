// Measures one open file's own pace, to say how long the rest of it will take.
import ./rounds { Place }
import ./sweep { Look }

// Less than this, and than a thousandth of the file, may be a header that's picked through slowly.
const min_read_bytes = 1 << 20

// A file that has stood still for this long, and for three of its usual steps, is just held open.
const min_idle_seconds = 60.0

// What a file still needs at its own pace: `seconds` to end this pass, and `per_pass` for another.
// It's in doubt if it has gone back, and so may not be in this pass at all.
pub data Unread { seconds: F64, per_pass: F64, pass: Int, is_in_doubt: Bool }

// The times of two samples in a row.
pub data Interval { from: F64, to: F64 }

data Mark { at: F64, offset: Size, steps: Int = 0 }

// An offset that has only risen. Its pace is measured `since` a mark that moves up each time its
// steps double, so that a slow or a sudden start is soon left out.
data Climb { start: Size, since: Mark, next_since: Mark, latest: Mark }

fn Climb.new(at: F64, offset: Size) -> Climb {
  mark = Mark { at, offset }
  Climb { start: offset, since: mark, next_since: mark, latest: mark }
}

fn Climb.observe(edit self, interval: Interval, offset: Size) {
  if offset < @latest.offset { self = Climb.new(interval.to, offset) }
  if offset == @latest.offset { return }

  if @latest.steps == 0 { @next_since.at = interval.from }  // Waiting to begin isn't its pace.
  @latest = Mark { at: interval.to, offset, steps: @latest.steps + 1 }
  if @latest.steps >= 2 * @next_since.steps { @since = replace(edit @next_since, @latest) }
}

// Whether it has read on to this offset, and not just returned there from a hop.
fn Climb.leads_to(self, offset: Size) -> Bool {
  @latest.steps > 0 and offset - @latest.offset <= 2 * (@latest.offset - @start)
}

// Returns none unless the file is being read.
fn Climb.unread(self, size: Size, now: F64, pass: Int, is_in_doubt: Bool) -> Unread? {
  if @latest.offset - @start <= min(size / 1000, min_read_bytes) { return none }

  seconds = @latest.at - @since.at
  quiet = now - @latest.at
  if quiet > max(min_idle_seconds, 3.0 * seconds / F64(@latest.steps - @since.steps)) {
    return none
  }

  per_byte = seconds / F64(@latest.offset - @since.offset)
  Unread {
    seconds: F64(size - @latest.offset) * per_byte - quiet,
    per_pass: F64(size) * per_byte,
    pass,
    is_in_doubt,
  }
}

// A move back is measured apart, so that a hop doesn't disturb the pace and a new pass has one.
pub type Reading {
  size: Size,
  place: Place,
  ahead: Climb,
  behind: Climb? = none,
  moves: Int = 0,
  jumps: Int = 0,  // moves back, and not to a header
}

pub fn Reading.new(size: Size, at: F64, place: Place) -> Reading {
  Reading { size, place, ahead: Climb.new(at, place.offset) }
}

pub fn Reading.observe(edit self, interval: Interval, place: Place, look: Look) {
  if @moves > 0 and look.has_arrived and look.lowest > @size / 16 { @jumps += 1 }
  @moves += 1
  @place = place
  if look.furthest < place.offset {
    if look.has_arrived { @behind = Climb.new(interval.to, look.furthest) }
    if edit @behind is some(behind) { behind.observe(interval, look.furthest) }
    return
  }

  if @behind.take() is some(behind) and behind.leads_to(place.offset) { @ahead = behind }
  @ahead.observe(interval, place.offset)
}

pub fn Reading.unread(self, now: F64) -> List<Unread> {
  if @jumps > max(@moves / 4, 1) { return [] }  // Offsets that jump about have no pace.

  ahead = @ahead.unread(@size, now, @place.pass, is_in_doubt: false)
  behind = @behind?.unread(@size, now, @place.pass_in_doubt else @place.pass, is_in_doubt: true)
  [ahead, behind].filter_map(unread => unread)
}
