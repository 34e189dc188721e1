// Follows every descriptor from sample to sample, and adds up what its offsets show.
import ./margins
import ./samples { Handle, Input }
import ./split { Part, Split }
import ./sweep { Look, Sum, Sweep }

// A pass is believed at its third offset, so a visit shorter than this may hide one.
const moves_to_follow = 4

// What a descriptor did between two samples.
pub type Motion = opened | still | forward | back(bytes: Int)

// `before` is what had this descriptor's number in the last sample.
pub fn motion(before: Handle?, now: Handle) -> Motion {
  // A descriptor that's reused for another file has been opened anew, whatever its offsets are.
  claim if before is some(earlier) and earlier.file != now.file { result is :opened }
  claim (result is :back(_))
    == (before is some(earlier) and earlier.file == now.file and now.offset < earlier.offset)

  last = before else return :opened
  if last.file != now.file { return :opened }
  if now.offset == last.offset { return :still }
  if now.offset > last.offset { :forward } else { :back(last.offset - now.offset) }
}

// How much the offsets show.
pub type Clarity =
  | clear
  | nothing_opened
  | too_soon
  | motionless  // as with mmap or pread
  | fleeting    // files come and go between samples
  | erratic     // offsets jump about

// Counts of the samples in which a file's offsets moved, or didn't.
data Moves {
  still: Int = 0,     // a file was open, and no offset moved
  followed: Int = 0,  // in visits that were long enough to follow
  glimpsed: Int = 0,  // in those that ended sooner
  jumps: Int = 0,     // a long way back, and not to a header
}

// The files with one extension. Converters tend to read all of a kind or none of it.
data Kind { bytes: F64 = 0.0, files: Int = 0, is_opened: Bool = false }

pub type Tracker {
  pub readonly sweeps: Map<Text, Sweep>,
  kinds: Map<Text, Kind>,
  descriptors: Map<(Int, Int), Handle> = Map(),
  visits: Map<Text, Int> = Map(),              // each open file's moves since it was opened
  files_in_pass: Map<Int, Set<Text>> = Map(),  // the files that have been followed in each pass
  moves: Moves = Moves {},
  opened: Set<Text> = Set(),             // the files that have ever been seen open
  pub readonly bytes_opened: F64 = 0.0,  // their size
  pub readonly bytes_done: F64 = 0.0,
  pub readonly current: Text? = none,           // the file that was last read
  pub readonly looks: Map<Text, Look> = Map(),  // what moved in the last sample
  splits: Map<Text, Split>,                     // of open files, and those that workers have split
  pub readonly has_splits: Bool = false,        // whether they have split any
  pub readonly has_new_split: Bool = false,     // whether the last sample showed another
  pub readonly split_step: F64 = 0.0,           // the most that they've read between samples
}

// `joined` are the descriptors that were open at an attach.
pub fn Tracker.new(inputs: [Input], joined: [Handle] = []) -> Tracker {
  var sweeps = Map<Text, Sweep>(), kinds = Map<Text, Kind>()
  for input in inputs {
    sweeps[input.name] = Sweep.new(input.size)
    edit kind = kinds.get_or_insert(kind_of(input.name), Kind {})
    kind.bytes += F64(input.size)
    kind.files += 1
  }

  var splits = Map<Text, Split>()
  for handle in joined {
    sweep = sweeps.get(handle.file) else panic("it's an input")
    splits.get_or_insert(handle.file, Split.new(sweep)).join(handle.offset)
  }

  Tracker { sweeps, kinds, splits }
}

// Returns a file's extension. Numbered ones, as in line.000 and line.001, are all one kind.
fn kind_of(name: Str) -> Text {
  (_, some(extension)) = name.cut_last('.') else return ""
  if extension.has('/') or extension.bytes.all(byte => byte.is_digit()) { return "" }
  extension.lower_ascii()
}

pub fn Tracker.is_open(self, name: Str) -> Bool { @visits.has(name) }

// Whether the file has moved often enough to follow, since it was opened.
pub fn Tracker.is_long_visit(self, name: Str) -> Bool {
  (@visits.get(name) else 0) >= moves_to_follow
}

pub fn Tracker.sweep(self, name: Str) -> Sweep { @sweeps.get(name) else panic("it's an input") }

// Whether no offset has moved since the last sample, except in a header.
pub fn Tracker.stays_in_headers(self, handles: [Handle]) -> Bool {
  claim result == @is_hop(handles)

  handles.all(handle => {
    handle.offset <= @sweep(handle.file).header_bytes()
      or motion(@descriptors.get((handle.pid, handle.fd)), handle) is :still
  })
}

pub spec fn Tracker.is_hop(self, handles: [Handle]) -> Bool {
  every handle in handles {
    @is_in_header(handle.file, handle.offset)
      or (@descriptors.get((handle.pid, handle.fd)) is some(last)
        and last.file == handle.file
        and last.offset == handle.offset)
  }
}

pub spec fn Tracker.is_in_header(self, name: Str, offset: Int) -> Bool {
  @sweeps.get(name) is some(sweep) and offset <= sweep.header_bytes()
}

// Whether `looks` are only of open files, and have the move of each file's only descriptor.
spec fn Tracker.is_seen_in(self, handles: [Handle], looks: Map<Text, Look>) -> Bool {
  (every name, _ in looks {
    any handle in handles { handle.file == name }
  })
    and every handle in handles {
      moved = motion(@descriptors.get((handle.pid, handle.fd)), handle)
      is_alone = every other in handles { other.file != handle.file or other == handle }
      if is_alone
          and moved is not :still
          and handle.offset <= (@sweeps.get(handle.file)?.size else 0) {
        looks.get(handle.file) is some(look)
          and look.lowest == handle.offset
          and look.furthest == handle.offset
          and look.has_arrived == (moved is not :forward)
      }
    }
}

// Every handle has to name an input.
pub fn Tracker.observe(edit self, handles: [Handle]) {
  claim if (old self).is_hop(handles) {
    every name, look in @looks { @is_in_header(name, look.furthest) }
  }

  // A file's sweep sees what moved in that file, and no other file's pass changes.
  claim (old self).is_seen_in(handles, @looks)
  claim every name, was in old @sweeps {
    @sweeps.get(name) is some(now) and match @looks.get(name) {
      some(look) => look.furthest <= was.size and now == was.having_seen(look)
      none => now.pass == was.pass
    }
  }

  looks = @compare_descriptors(handles)
  for name, look in looks {
    invariant every file, was in old @sweeps {
      @sweeps.get(file) is some(now)
        and if looks.get(file) is some(seen) and not _rest.has(file) {
          seen.furthest <= was.size and now == was.having_seen(seen)
        } else {
          now == was
        }
    }

    @change_sweep(name, sweep => sweep.observe(look))
    @count_move(name)
  }

  @end_visits(Set.of(handles.map(handle => copy handle.file)))
  if looks.is_empty() and not handles.is_empty() { @moves.still += 1 }

  // The current file stays so while it's moving, so that the display doesn't flit between workers.
  is_current_moving = @current is some(name) and looks.has(name)
  if not is_current_moving and looks.keys().max_by(name => @sweep(name).size) is some(largest) {
    @current = largest
  }

  @looks = looks
}

// Returns what moved in each file, and remembers the descriptors for the next sample.
fn Tracker.compare_descriptors(edit self, handles: [Handle]) -> Map<Text, Look> {
  claim if (old self).is_hop(handles) {
    every name, look in result { @is_in_header(name, look.furthest) }
  }

  claim (old self).is_seen_in(handles, result)

  readers = @readers(handles)
  sums = @add_up(handles)
  var looks = Map<Text, Look>(), jumped = Set<Text>()
  for handle in handles {
    invariant if (old self).is_hop(handles) {
      every name, look in looks { @is_in_header(name, look.furthest) }
    }

    moved = motion(@descriptors.get((handle.pid, handle.fd)), handle)
    if moved is :still { continue }

    // One that walks an index in the header would hide where the reading has gone back to.
    if readers.get(handle.file) is some(reader)
        and handles[reader] != handle
        and @keeps_to_header(handle) {
      continue
    }

    sweep = @sweep(handle.file)
    offset = min(handle.offset, sweep.size)  // A seek may go past the end.
    if moved is :back(bytes) and min(bytes, offset) > margins.front(sweep.size) {
      // Workers that split a file go back together for its next pass.
      if sweep.split() is none or jumped.add(handle.file) { @moves.jumps += 1 }
    }

    look = Look {
      lowest: offset,
      furthest: offset,
      has_arrived: moved is not :forward,
      sum: sums.get(handle.file),
    }

    looks[handle.file] = if looks.get(handle.file) is some(other) {
      merge(other, look)
    } else {
      look
    }
  }

  @descriptors = Map.of(handles, handle => ((handle.pid, handle.fd), handle))
  looks
}

// Returns the sum for each file in which something moved, and which workers may be splitting.
fn Tracker.add_up(edit self, handles: [Handle]) -> Map<Text, Sum> {
  @has_new_split = false
  var sums = Map<Text, Sum>()
  for name, open in handles.group_by(handle => copy handle.file) {
    if open.all(handle => motion(@descriptors.get((handle.pid, handle.fd)), handle) is :still) {
      continue
    }

    sweep = @sweep(name)
    edit split = @splits.get_or_insert_by(name, () => Split.new(sweep))
    sum = split.observe(open, sweep, @has_splits) else continue
    if sum.is_sure and sweep.split() is none {
      @has_splits = true
      @has_new_split = true
    }

    if sum.is_sure { @split_step = max(@split_step, F64(sum.step)) }
    sums[name] = sum
  }

  sums
}

fn Tracker.close_split(edit self, name: Str) -> Sum? {
  edit split = @splits.get(name) else panic("each open file has one")
  sum = split.close()
  if sum is none { _ = @splits.swap_remove(name) }
  sum
}

fn Tracker.keeps_to_header(self, handle: Handle) -> Bool {
  @descriptors.get((handle.pid, handle.fd)) is some(last)
    and last.file == handle.file
    and max(last.offset, handle.offset) <= @sweep(handle.file).header_bytes()
}

// For each file, the position of a handle that has moved, and not just within the header.
fn Tracker.readers(self, handles: [Handle]) -> Map<Text, Size> {
  claim every name, index in result { index < handles.size and handles[index].file == name }

  var readers = Map<Text, Size>()
  for index, handle in handles {
    moved = motion(@descriptors.get((handle.pid, handle.fd)), handle)
    if moved is not :still and not @keeps_to_header(handle) { readers[handle.file] = index }
  }

  readers
}

fn merge(one: Look, other: Look) -> Look {
  lower = if other.lowest < one.lowest { other } else { one }
  Look { ..lower, furthest: max(one.furthest, other.furthest) }
}

fn Tracker.change_sweep(edit self, name: Str, change: fn(edit Sweep)) {
  edit sweep = @sweeps.get(name) else panic("it's an input")
  before = sweep.bytes_done()
  change(edit sweep)
  @bytes_done += sweep.bytes_done() - before
}

fn Tracker.count_move(edit self, name: Str) {
  edit kind = @kinds.get(kind_of(name)) else panic("every input's kind is listed")
  kind.is_opened = true
  if @opened.add(name) { @bytes_opened += F64(@sweep(name).size) }

  moves = (@visits.get(name) else 0) + 1
  @visits[name] = moves
  if moves < moves_to_follow { return }
  @moves.followed += if moves == moves_to_follow { moves } else { 1 }
  pass = @sweep(name).pass
  _ = @files_in_pass.get_or_insert(pass, Set()).add(name)
}

fn Tracker.end_visits(edit self, still_open: Set<Text>) {
  claim every name, was in old @sweeps {
    @sweeps.get(name) is some(now)
      and now.pass == was.pass
      and (now == was or not still_open.has(name))
  }

  for name, moves in copy @visits {
    if still_open.has(name) { continue }
    if moves < moves_to_follow { @moves.glimpsed += moves }
    sum = @close_split(name)
    @change_sweep(name, sweep => sweep.close(sum))
    _ = @visits.swap_remove(name)
  }
}

// The stretches that workers are reading, if they split this file.
pub fn Tracker.parts(self, name: Str) -> List<Part>? {
  split = try @splits.get(name)
  if split.is_sure { split.parts() } else { none }
}

pub fn Tracker.open_files(self) -> List<Text> { @visits.keys() }

// The size of the files that have been read past their headers.
pub fn Tracker.bytes_begun(self) -> F64 {
  @sweeps.values().sum(sweep => if sweep.is_past_header() { F64(sweep.size) } else { 0.0 })
}

pub fn Tracker.clarity(self) -> Clarity {
  if @current is none { return :nothing_opened }
  if @moves.jumps * 4 > @moves.followed + @moves.glimpsed { return :erratic }
  if @moves.followed > 2 * @moves.glimpsed { return :clear }
  if @moves.glimpsed == 0 and @moves.still == 0 { return :too_soon }
  if @moves.glimpsed > @moves.still { :fleeting } else { :motionless }
}

// The time spent in visits too short to follow, as a share of the time spent in the others.
pub fn Tracker.glimpsed_share(self) -> F64 { F64(@moves.glimpsed) / F64(max(@moves.followed, 1)) }

// How many files have been followed in this pass over them.
pub fn Tracker.files_followed(self, pass: Int) -> Int { @files_in_pass.get(pass)?.size else 0 }

// The latest pass that half of the followed files have reached. One file's retry doesn't raise it.
pub fn Tracker.usual_pass(self) -> Int {
  var usual = 1
  for pass, files in @files_in_pass {
    if files.size * 2 >= @files_followed(1) { usual = max(usual, pass) }
  }

  usual
}

// The part of the folder that the converter seems to want, and the size of the rest. If it has
// opened a kind that no earlier run did, those runs are no guide to the rest.
pub data Scope { bytes: F64, files: Int, other_bytes: F64, has_new_kind: Bool = false }

// It wants the kinds of file that it has opened, and those in `earlier`. Until there's one, it may
// want any.
pub fn Tracker.scope(self, earlier: [Text]) -> Scope {
  known = Set.of(earlier)
  wants_any = not @kinds.any((name, kind) => kind.is_opened or known.has(name))
  var scope = Scope { bytes: 0.0, files: 0, other_bytes: 0.0 }
  for name, kind in @kinds {
    if kind.is_opened and not known.has(name) { scope.has_new_kind = true }
    if wants_any or kind.is_opened or known.has(name) {
      scope.bytes += kind.bytes
      scope.files += kind.files
    } else {
      scope.other_bytes += kind.bytes
    }
  }

  scope
}

pub fn Tracker.opened_kinds(self) -> List<Text> {
  @kinds.keys().filter(name => @kinds.get(name)?.is_opened else false)
}

// The size of each kind of file that hasn't been seen open.
pub fn Tracker.unopened_kinds(self) -> Map<Text, F64> {
  var sizes = Map<Text, F64>()
  for name, kind in @kinds {
    if not kind.is_opened { sizes[name] = kind.bytes }
  }

  sizes
}
