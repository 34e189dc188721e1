// Follows the offsets in one input file, and decides when a new pass over it has begun.
//
// One offset never settles anything. A move back may be a hop to the header, and a leap forward may
// be a look at an index, so each is believed only once the converter has read on from there.

part rereading

import ./margins

// What the workers in one file have read between them.
pub data Sum {
  is_sure: Bool,    // whether they split it. Until then, this only limits what its offsets show.
  is_likely: Bool,  // if not, it may be one reader, whose first steps count at once
  pass: Int,
  reach: Size,   // in that pass
  reread: Size,  // toward the next
  bytes: i128,   // in all passes
  step: Int,     // how much they've lately read between samples
  is_near_end: Bool,
  has_gone_back: Bool,
}

// The offsets that moved in one file since the last sample. Workers may share a file, so there can
// be several. `has_arrived` means that the lowest was just opened or has just moved back.
pub data Look { lowest: Size, furthest: Size, has_arrived: Bool, sum: Sum? = none }
  where lowest <= furthest

pub spec fn Look.is_split(self) -> Bool { @sum is some(sum) and sum.is_sure }

// Reading behind the furthest point, which is either a hop or the beginning of a pass.
data Detour { start: Size, at: Size, has_moved_on: Bool = false }

// Reading ahead of the furthest point, which is either a look at an index or where the converter
// really is. It's abandoned once the converter reads on behind it, or closes the file.
data Leap { start: Size, at: Size, is_abandoned: Bool = false }

pub type Sweep {
  pub readonly size: Size,
  pub readonly pass: Int = 1,
  pub readonly reach: Size = 0,  // how far this pass has got
  stride: Size = 0,              // how far it has lately moved between samples
  leap: Leap? = none,            // until it's believed
  detour: Detour? = none,
  is_closed: Bool = false,
  sum: Sum? = none,
}
  claim @reach <= @size

pub fn Sweep.new(size: Size) -> Sweep { Sweep { size } }

// How much of the file's start may be a header.
pub fn Sweep.header_bytes(self) -> Size {
  claim result == min(@size / 16, 64 * 1024 * 1024)

  margins.header(@size)
}

// The longest move that's believed at first sight.
fn Sweep.longest_step(self) -> Int { max(4 * @stride, @header_bytes()) }

// The last bytes of a file are usually read between two samples.
pub fn Sweep.is_near_end(self) -> Bool {
  @split()?.is_near_end else (@size - @reach <= max(4 * @stride, margins.back(@size)))
}

// What its workers have read, if they split it. That stands in for its offsets.
pub fn Sweep.split(self) -> Sum? {
  if @sum is some(sum) and sum.is_sure { sum } else { none }
}

// Whether all that moved is taken for reading.
pub fn Sweep.accounts_for(self, look: Look) -> Bool {
  if @split() is some(sum) { not sum.has_gone_back } else { look.furthest == @reach }
}

pub fn Sweep.is_past_header(self) -> Bool { @reach > @header_bytes() }

// Whether the converter had closed the file or finished it, whatever it has done there since.
pub fn Sweep.is_put_down(self) -> Bool { @is_closed or @is_near_end() }

// Asked as it first passes the header, this tells a leap from reading through it.
pub fn Sweep.has_just_leapt(self) -> Bool { @reach > @header_bytes() + 2 * @stride }

// Where the converter seems to be. A first leap is all there is to go by.
pub fn Sweep.position(self) -> Size {
  // That's never further than its workers' reading adds up to.
  claim if @sum is some(sum) { result <= sum.reach }

  offset = if not @is_past_header() and @leap is some(leap) and not leap.is_abandoned {
    leap.at
  } else {
    @reach
  }

  min(offset, @sum?.reach else offset)
}

// Whether the converter has gone back, and it's too soon to say why.
pub fn Sweep.is_in_doubt(self) -> Bool { @split()?.has_gone_back else (@detour is not none) }

// The bytes that all passes have covered. An earlier pass counts in full, however it ended.
pub fn Sweep.bytes_done(self) -> F64 {
  if @split() is some(sum) { return F64(sum.bytes) }

  this_pass = if @is_closed and @is_near_end() { @size } else { @reach }
  bytes = F64(@pass - 1) * F64(@size) + F64(this_pass)
  if @sum is some(sum) and (sum.is_likely or @is_past_header()) {
    min(bytes, F64(sum.bytes))
  } else {
    bytes
  }
}

// Notes that nobody has the file open any more.
pub fn Sweep.close(edit self, sum: Sum? = none) {
  claim @pass == old @pass

  @take_sum(sum)
  @is_closed = true
  if edit @leap is some(leap) { leap.is_abandoned = true }
}

pub fn Sweep.observe(edit self, look: Look) {
  require look.furthest <= @size

  claim @pass == old @pass or @pass == old @pass + 1

  // No offset in the header begins a pass: that's the first sixteenth, up to 64 MiB.
  spec offset = if look.is_split() { look.furthest } else { look.lowest }
  claim if offset <= @size / 16 and offset <= 64 * 1024 * 1024 { @pass == old @pass }

  // Nor does coming back to where it left off, or reading on from there.
  claim if not look.is_split() and look.lowest >= old @reach { @pass == old @pass }

  // Nor does the move back itself, wherever it lands.
  claim if not look.is_split() and (old @detour) is none { @pass == old @pass }

  // A pass never loses ground, unless its workers' sum takes the place of its offsets.
  claim if not look.is_split() and @pass == old @pass { @reach >= old @reach }

  // Then it's neither shown nor counted as more than that sum.
  claim if look.sum is some(sum) and sum.is_sure {
    @position() <= sum.reach and identical(@bytes_done(), F64(sum.bytes))
  }

  @take_sum(look.sum)
  if @split() is some(sum) {
    if sum.pass > @pass and look.furthest > @header_bytes() { @pass += 1 }
    if not sum.has_gone_back { @is_closed = false }
    return
  }

  if not look.has_arrived and edit @leap is some(leap) and look.furthest < leap.start {
    leap.is_abandoned = true
  }

  if look.furthest > @reach {
    @go_ahead(look.furthest)
  } else if look.lowest >= @reach - @header_bytes() {
    @detour = none  // It's back. A buffered reader resumes a little before where it left off.
  } else {
    @go_behind(look)
  }
}

fn Sweep.take_sum(edit self, sum: Sum?) {
  @sum = sum
  reach = @split()?.reach else return
  if reach > @size { panic("a sum is of bytes in the file") }
  @reach = reach
  @leap = none
  @detour = none
}

fn Sweep.go_ahead(edit self, offset: Size) {
  require @reach < offset <= @size

  if offset - @reach <= @longest_step() { return @advance(offset, offset - @reach) }
  start = if @leap is some(leap) { min(leap.start, offset) } else { offset }
  if offset - start > @header_bytes() { return @advance(offset, offset - start) }
  @leap = Leap { start, at: offset }
}

fn Sweep.advance(edit self, offset: Size, step: Size) {
  require offset <= @size

  @reach = offset
  @stride = max(step, @stride - @stride / 4)
  if @is_past_header() { @leap = none }  // A hop to the header says nothing against a leap.
  @detour = none
  @is_closed = false
}

fn Sweep.go_behind(edit self, look: Look) {
  require look.furthest <= @size

  offset = look.lowest
  detour = @detour else return @begin_detour(look)
  if offset <= detour.at {
    // A pass that has just begun may hop to the header too.
    if offset > @header_bytes() or detour.at <= @header_bytes() { @begin_detour(look) }
  } else if detour.has_moved_on and offset - detour.start > @bytes_to_believe_a_pass() {
    @pass += 1
    @stride = 0
    @advance(look.furthest, offset - detour.at)
  } else {
    @detour = Detour { start: detour.start, at: offset, has_moved_on: true }
  }
}

// A worker that's merely slower than the others hasn't gone back, and a step back into the later
// half of what was read is an overlap.
fn Sweep.begin_detour(edit self, look: Look) {
  if not look.has_arrived { return }
  offset = look.lowest
  @detour = if offset < @reach / 2 { Detour { start: offset, at: offset } } else { none }
}

// Converters seldom start over from the middle of a file, so that takes more evidence.
fn Sweep.bytes_to_believe_a_pass(self) -> Size {
  if @is_near_end() { @header_bytes() } else { max(@header_bytes(), @reach / 4) }
}
