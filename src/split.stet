// Adds up what each descriptor reads of one file, for when workers split it among them.
//
// Each pass has its own record of what was read. A worker's reading belongs to the first pass that
// lacks it, so a quick worker may be a pass ahead of the others.
import ./cover { Cover }
import ./margins
import ./samples { Handle }
import ./strand { Scale, Strand, Worker }
import ./sweep { Sum, Sweep }

// A seek over less than this share of the file isn't told from reading.
const trifles_per_file = 256

// `stride` is the longest step that was taken in it.
data Pass { cover: Cover, stride: Size = 0 }

// A file that was open at an attach. Nobody knows where its workers began, so of what they had
// read, only the part before the `lowest` of them is shown.
data Joined { furthest: Size, lowest: Size = 0, is_over: Bool = false }

// One worker's stretch, which may run on to `end`. It's away during a hop.
pub data Part { start: Size, at: Size, end: Size, passes_ahead: Int, is_away: Bool }

pub type Split {
  size: Size,
  header: Size,
  passes_before: Int,  // those that were over before this record began
  passes: List<Pass>,
  current: Size = 0,  // the one that the file is in
  workers: Map<(Int, Int), Worker> = Map(),
  looks: Int = 0,
  joined: Joined? = none,
  is_opening: Bool = true,             // until a descriptor has read more than a header holds
  pub readonly is_sure: Bool = false,  // whether the file has been seen to be split
}

// Begins with what the file's furthest offsets have shown.
pub fn Split.new(sweep: Sweep) -> Split {
  var cover = Cover.new(sweep.size)
  cover.add(0, if sweep.is_near_end() { sweep.size } else { sweep.reach })
  Split {
    size: sweep.size,
    header: sweep.header_bytes(),
    passes_before: sweep.pass - 1,
    passes: [Pass { cover }],
  }
}

// Notes a descriptor's offset at an attach.
pub fn Split.join(edit self, offset: Size) {
  @joined = Joined { furthest: max(offset, @joined?.furthest else 0) }
}

// Takes all of the file's descriptors, and returns their sum unless it plainly isn't split.
// `is_expected` says that the converter has split another file.
pub fn Split.observe(edit self, handles: [Handle], sweep: Sweep, is_expected: Bool) -> Sum? {
  if @looks > 0 and not @has_gone_on(handles) {
    @note_pause()

    // The sweep may have believed a pass that was too quick to add up.
    if not @is_sure and sweep.is_near_end() { self = Split.new(sweep) }
  }

  @move_workers(handles)
  @count_reading()
  if @has_begun_a_pass() {
    @current += 1
    @passes.grow_to(@current + 1, Pass { cover: Cover.new(@size) })
    @count_reading()
  }

  if not @is_sure {
    // The worker that has the first part may come round again before the others have begun.
    has_lapped = is_expected and not sweep.is_near_end() and @bytes_in(1) > 0
    @is_sure = has_lapped or @workers.any((_, worker) => @has_a_part(worker, is_expected))
    if @is_sure and @joined is some(joined) {
      @joined = Joined {
        ..joined,
        lowest: min(@strands().map(strand => strand.start).min() else 0, joined.furthest),
      }
    }
  }

  if @workers.any((_, worker) => worker.strand.is_reading and worker.strand.length() > @header) {
    @is_opening = false
  }

  if @is_sure or @may_be_split(sweep, is_expected) { @sum(is_expected) } else { none }
}

// Notes that nobody has the file open any more.
pub fn Split.close(edit self) -> Sum? {
  @note_pause()
  @move_workers([])
  if @is_sure { @sum(is_expected: true) } else { none }
}

// A worker is taken to read on until it meets another's reading.
pub fn Split.parts(self) -> List<Part> {
  strands = @strands()
  strands.filter_map(strand => {
    pass = try strand.pass
    var end = if @passes.get(pass) is some(read) {
      read.cover.gap_at(strand.at)?.to else strand.at
    } else {
      @size
    }

    for other in strands {
      if other.pass == pass and other.start >= strand.at { end = min(end, other.start) }
    }

    is_away = @workers.any((_, worker) => worker.left == strand)
    Part { start: strand.start, at: strand.at, end, passes_ahead: pass - @current, is_away }
  })
}

fn Split.trifle(self) -> Size { @size / trifles_per_file }

// The pass that was joined is over if nobody reads on, once the file's end has been reached.
fn Split.note_pause(edit self) {
  joined = @joined else return
  if @is_near_end() or @size - joined.furthest <= @header {
    @joined = Joined { ..joined, is_over: true }
  }
}

fn Split.has_gone_on(self, handles: [Handle]) -> Bool {
  handles.any(handle => {
    @workers.get((handle.pid, handle.fd)) is some(worker) and worker.offset < handle.offset
  })
}

fn Split.move_workers(edit self, handles: [Handle]) {
  var usual = 0
  for _, worker in @workers {
    if worker.moved == @looks and worker.strand.is_reading {
      usual = max(usual, worker.strand.stride)
    }
  }

  @looks += 1
  scale = Scale { header: @header, trifle: @trifle(), usual }

  var gone = replace(edit @workers, Map()), ended = List<Strand>()
  for handle in handles {
    offset = min(handle.offset, @size)  // A seek may go past the end.
    var worker = gone.swap_remove((handle.pid, handle.fd)) else Worker.new(offset, @looks)
    if worker.move_to(offset, @looks, scale) is some(strand) { ended.push(strand) }
    @workers[(handle.pid, handle.fd)] = worker
  }

  for _, worker in gone { ended += worker.strands() }
  for strand in ended { @end(strand) }
}

fn Split.strands(self) -> List<Strand> {
  var strands = List<Strand>()
  for _, worker in @workers { strands.append(worker.strands()) }
  strands
}

fn Split.step(self) -> Int { @strands().sum(strand => strand.stride) }

// Reading for a later pass isn't recorded until that begins, since it may prove to be a retry.
fn Split.count_reading(edit self) {
  for key, worker in copy @workers {
    // Each worker may read the header, so that doesn't settle its pass.
    strand = worker.strand
    if not strand.is_reading or (@is_counted(strand) and strand.at > @header) { continue }
    @workers[key] = Worker { ..worker, strand: Strand { ..strand, pass: @pass_of(worker) } }
  }

  for strand in @strands() {
    if strand.pass is some(pass) and pass <= @current { @record(strand, pass) }
  }
}

fn Split.is_counted(self, strand: Strand) -> Bool { strand.pass is some(pass) and pass <= @current }

// Bytes that several descriptors read side by side are of one pass.
fn Split.pass_of(self, reader: Worker) -> Int {
  strand = reader.strand
  var first = if @was_read_unseen(reader) { 1 } else { 0 }
  while first < @passes.size and not @passes[first].lacks(strand) { first += 1 }
  if reader.left is some(earlier) and earlier.pass == first and earlier.holds(strand.at) {
    first += 1
  }

  if strand.pass is some(pass) and @is_held_to(reader, pass) { first = min(first, pass) }
  for _, worker in @workers {
    leader = worker.strand
    is_beside = worker.moved > strand.began and leader.length() > @trifle()
    if is_beside and @is_counted(leader) and leader.holds(strand.at) {
      first = min(first, leader.pass else first)
    }
  }

  first
}

// Reading that has been recorded mustn't seem to repeat itself. A trifle is let go, if it leads on
// to ground that was read already.
fn Split.is_held_to(self, worker: Worker, pass: Int) -> Bool {
  strand = worker.strand
  is_trifle = worker.moved == @looks and strand.length() - strand.stride <= @trifle()
  pass <= @current and not (is_trifle and @passes[pass].cover.gap_at(strand.at - 1) is none)
}

// Whether it's going over ground that was read before an attach, and isn't just late to its part.
fn Split.was_read_unseen(self, worker: Worker) -> Bool {
  at = worker.strand.at
  @joined is some(joined) and at <= joined.furthest and (joined.is_over or at < worker.furthest)
}

// Whether it has read on into new ground. A gap of one step was read between two samples.
fn Pass.lacks(self, strand: Strand) -> Bool {
  gap = @cover.gap_at(strand.at - 1) else return false
  from = max(gap.from, strand.start)
  gap.to - from > @stride and strand.at - from > min(strand.length() / 2, 4 * strand.stride)
}

fn Split.record(edit self, strand: Strand, index: Int) {
  @passes.grow_to(index + 1, Pass { cover: Cover.new(@size) })
  edit pass = @passes[index]
  pass.cover.add(strand.start, strand.at)
  pass.stride = max(pass.stride, strand.stride)
  @close_gap(index, strand.start - 1)
}

fn Split.end(edit self, strand: Strand) {
  pass = strand.pass else panic("reading is given its pass in the look that shows it")
  if pass > @current and strand.at <= @header { return }  // That was a hop.
  @record(strand, pass)
  @close_gap(pass, strand.at)
}

// One worker's last step and the next one's first fall between samples.
fn Split.close_gap(edit self, index: Int, offset: Int) {
  gap = @passes[index].cover.gap_at(offset) else return
  if index == 0 and gap.from < (@joined?.furthest else 0) { return }  // That may predate the watch.
  if gap.length() >= 2 * @passes[index].stride { return }
  if @strands().any(strand => strand.length() > @trifle() and gap.from <= strand.at < gap.to) {
    return
  }

  @passes[index].cover.add(gap.from, gap.to)
}

fn Split.bytes_in(self, pass: Int) -> Size {
  if pass <= @current { return @passes[pass].cover.bytes }

  var cover = @passes.get(pass)?.cover else Cover.new(@size)
  strands = @strands().filter(strand => strand.pass == pass)
  is_hop = cover.bytes == 0 and strands.all(strand => strand.at <= @header)
  if is_hop { return 0 }

  for strand in strands { cover.add(strand.start, strand.at) }
  cover.bytes
}

// Until the file has been read, one worker that starts over may only be retrying its part.
fn Split.has_begun_a_pass(self) -> Bool {
  enough = if @is_near_end() { @header } else { max(@header, @bytes_in(@current) / 2) }
  @bytes_in(@current + 1) > enough
    and @workers.any((_, worker) => worker.moved == @looks and worker.offset > @header)
}

// After an attach its passes have gaps that were read unseen, so only the file's end can say.
fn Split.is_near_end(self) -> Bool {
  left = if @joined is none { @size - @bytes_in(@current) } else { @unread_before(@size) }
  left <= max(2 * @step(), margins.back(@size))
}

// The length of the gap in this pass that reaches this offset.
fn Split.unread_before(self, offset: Size) -> Size {
  @passes[@current].cover.gap_at(offset - 1)?.length() else 0
}

// Whether this worker began well into the file, and what's before that is another's.
fn Split.has_a_part(self, worker: Worker, is_expected: Bool) -> Bool {
  part = worker.strand
  margin = max(2 * part.stride, if @joined is none { @trifle() } else { @header })
  if not part.is_reading or part.start <= margin { return false }
  if is_expected { return true }

  part.at > @header and @workers.any((_, other) => {
    before = other.strand
    is_side_by_side = other.moved > part.began and worker.moved > before.began
    is_working = @keeps_up(before, part) and @keeps_up(part, before)
    is_side_by_side and is_working and before.at < part.start and before.start + margin < part.start
  })
}

// A descriptor that only walks an index reads far less than one that does the work.
fn Split.keeps_up(self, strand: Strand, other: Strand) -> Bool {
  has_read_much = strand.at > @header and strand.length() > @trifle()
  strand.is_reading and (has_read_much or 16 * strand.stride > other.stride)
}

// Whether the furthest offset may be that of a worker that has only just gone to its part.
fn Split.may_be_split(self, sweep: Sweep, is_expected: Bool) -> Bool {
  offsets = @workers.map((_, worker) => worker.offset)
  are_apart = (offsets.max() else 0) - (offsets.min() else 0) > @trifle()
  if @joined is not none or not (are_apart or is_expected) { return false }

  @is_opening or @workers.any((_, worker) => {
    is_ahead =
      worker.offset == sweep.reach or (worker.offset > sweep.reach and worker.moved == @looks)
    is_ahead and worker.strands().all(strand => strand.length() <= @header)
  })
}

// Whether all that moved in this look were going over ground that has been read.
fn Split.has_gone_back(self) -> Bool {
  moved = @workers.values().filter(worker => worker.moved == @looks)
  not moved.is_empty() and moved.all(worker => {
    not @is_counted(worker.strand)
      and (worker.strand.is_reading or @passes[@current].cover.gap_at(worker.offset) is none)
  })
}

fn Split.sum(self, is_expected: Bool) -> Sum {
  var bytes = i128(@passes_before) * @size
  for pass in 0..=@passes.size { bytes += @bytes_in(pass) }
  unseen = if @current == 0 { @unread_before(@joined?.lowest else 0) } else { 0 }
  Sum {
    is_sure: @is_sure,
    is_likely: is_expected or @workers.size > 2,
    pass: @passes_before + @current + 1,
    reach: @bytes_in(@current) + unseen,
    reread: @bytes_in(@current + 1),
    bytes,
    step: @step(),
    is_near_end: @is_near_end(),
    has_gone_back: @has_gone_back(),
  }
}
