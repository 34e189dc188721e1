// Tells offsets that are getting somewhere from those that only go over the same spots.
//
// Work that's counted is plainly progress, but reading something again takes a while to be
// counted, or never is. So this keeps the ground that has been visited since the last progress.
import ./cover { Cover }
import ./samples { Handle }
import ./tracker { Tracker }

// A trail over new ground is believed for as long again as it has lasted, between these limits.
const min_trail_seconds = 2.0
const max_trail_seconds = 60.0

type Move =
  | back_to_spot  // at or just behind a spot
  | over_old_ground
  | over_new_ground
  | through_large_stretch

// What has been visited in one file.
type Ground {
  header: Size,
  spots: List<Size>,    // its offsets at the last progress, and where it has leapt to since
  offsets: List<Size>,  // when it was last seen open
  is_open: Bool = true,
  visited: Cover,
  step: Int = 0,  // the last one over new ground
  read: Int = 0,  // past the header
}

fn Ground.new(size: Size, header: Size, offsets: [Size]) -> Ground {
  var visited = Cover.new(size)
  for offset in offsets { visited.add(offset, offset + 1) }
  Ground { header, spots: offsets, offsets, visited }
}

// A trail that leads to the spot from further back is still on new ground.
fn Ground.move_to(edit self, offset: Size, is_on_trail: Bool) -> Move {
  is_new = @visited.gap_at(offset) is not none
  is_at_spot = @spots.any(spot => spot - @header <= offset <= spot)
  if @offsets.first_where(last => offset < last <= offset + @header) is some(last) {
    @visited.add(offset, last)  // It's about to go over what it has just read.
  } else {
    @step_to(offset, is_new)
  }

  if @read > @header { return :through_large_stretch }
  if is_at_spot and not (is_new and is_on_trail) { return :back_to_spot }
  if is_new { :over_new_ground } else { :over_old_ground }
}

// It has come from the nearest ground below. A long step is a seek, unless it's like the one
// before.
fn Ground.step_to(edit self, offset: Size, is_new: Bool) {
  step = if @visited.gap_at(offset - 1) is some(gap) and gap.from > 0 {
    offset - gap.from
  } else {
    0
  }

  is_read = step <= @header or (is_new and @step <= 2 * step <= 4 * @step)
  from = if is_read { offset - step } else { offset }
  @visited.add(from, offset + 1)
  @read += max(offset - max(from, @header), 0)
  if not is_new { return }

  @step = step
  if offset > @header and not 0 < step <= @header { @spots.push(offset) }
}

// Moves over new ground, one after another, which may be the slow start of a pass.
data Trail { until: F64, seconds: F64 }

pub type Rut {
  progressed: F64,  // which includes taking up another file
  grounds: Map<Text, Ground> = Map(),
  trail: Trail? = none,
  is_retracing: Bool = false,  // whether the last moves were all over old ground
  on_new_ground: F64? = none,  // when the last move was, if it was over new ground
}

pub fn Rut.new(at: F64) -> Rut { Rut { progressed: at } }

// When it was last getting somewhere, as far as can be told `now`.
pub fn Rut.last_progress(self, now: F64) -> F64 {
  trail = @trail else return @progressed
  is_believed = trail.seconds >= max(min_trail_seconds, now - trail.until)
  if is_believed { max(trail.until, @progressed) } else { @progressed }
}

// Whether an offset has been past a header since the last progress, which pread's never is.
pub fn Rut.is_past_header(self) -> Bool {
  @grounds.any((_, ground) => ground.spots.any(spot => spot > ground.header))
}

// `tracker` has already seen these handles. `has_advanced` says that they showed more reading.
// Returns whether any offset moved.
pub fn Rut.observe(
  edit self,
  at: F64,
  handles: [Handle],
  tracker: Tracker,
  has_advanced: Bool,
) -> Bool {
  var open = Map<Text, List<Size>>()
  for handle in handles {
    size = tracker.sweep(handle.file).size
    if size > 0 {
      open.get_or_insert(handle.file, []).push(min(handle.offset, size - 1))
    }
  }

  // A closed file may be opened again at the same spot, until the converter moves on to another.
  if open.any((name, _) => not @grounds.has(name)) {
    @progressed = at
    @grounds.retain((name, _) => open.has(name))
  }

  moves = @follow(open, tracker)

  // Going over a spot again may confirm earlier work, which is no more recent for that.
  if not moves.is_empty() { @is_retracing = not moves.has(:over_new_ground) }
  is_work = (has_advanced and not @is_retracing) or moves.has(:through_large_stretch)
  if is_work { @start_afresh(at, tracker) } else { @follow_trail(at, moves) }
  not moves.is_empty()
}

fn Rut.start_afresh(edit self, at: F64, tracker: Tracker) {
  self = Rut { progressed: at, grounds: @grounds }
  for name, edit ground in @grounds {
    ground = Ground { ..ground_in(name, tracker, ground.offsets), is_open: ground.is_open }
  }
}

// Quick reading has been counted. A retry without a pause can pass for that.
pub fn Rut.note_quick_reading(edit self, at: F64) {
  if not @is_retracing { @progressed = at }
}

fn ground_in(name: Str, tracker: Tracker, offsets: [Size]) -> Ground {
  sweep = tracker.sweep(name)
  Ground.new(sweep.size, sweep.header_bytes(), offsets)
}

// Descriptors don't matter here, so one that's inherited hasn't moved.
fn Rut.follow(edit self, open: Map<Text, List<Size>>, tracker: Tracker) -> List<Move> {
  var moves = List<Move>()
  for name, offsets in open {
    edit ground = @grounds.get_or_insert_by(name, () => ground_in(name, tracker, []))
    for offset in offsets {
      if ground.is_open and ground.offsets.has(offset) { continue }
      moves.push(ground.move_to(offset, @on_new_ground is not none))
    }

    ground.offsets = offsets
  }

  for name, edit ground in @grounds { ground.is_open = open.has(name) }

  moves
}

fn Rut.follow_trail(edit self, at: F64, moves: [Move]) {
  if moves.is_empty() { return }
  if @is_retracing {
    @on_new_ground = none
    if moves.has(:back_to_spot) { @trail = none }  // That was a hop.
    return
  }

  from = replace(edit @on_new_ground, at) else return
  var seconds = at - from
  if @trail is some(trail) and from - trail.until <= max(trail.seconds, min_trail_seconds) {
    seconds += trail.seconds
  }

  @trail = Trail { until: at, seconds }
  if seconds >= max_trail_seconds { @progressed = at }
}
