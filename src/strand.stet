// Follows one descriptor, and tells the stretches that it reads from those that it seeks over.

// What a step's length is judged by. `usual` is that of the descriptors that are reading the file.
pub data Scale { header: Size, trifle: Size, usual: Size }

// Offsets that a descriptor has gone forward through. They're only taken for reading once a step is
// like the one before it, or like those of the others.
pub data Strand {
  start: Size,
  at: Size,
  began: Int,        // the look at which it was first seen
  stride: Size = 0,  // how far it has lately moved between samples
  is_reading: Bool = false,
  pass: Int? = none,  // which is the caller's to judge
}

pub fn Strand.length(self) -> Int { @at - @start }

pub fn Strand.holds(self, offset: Size) -> Bool { @start <= offset <= @at }

// A step back into the later half of what it has read is an overlap.
fn Strand.leads_to(self, offset: Size, scale: Scale) -> Bool {
  @is_reading and -@length() / 2 < offset - @at <= max(4 * @stride, scale.trifle)
}

fn Strand.advance(edit self, offset: Size) {
  if offset <= @at { return }
  @stride = max(offset - @at, @stride - @stride / 4)
  @at = offset
}

fn Strand.is_confirmed_by(self, offset: Size) -> Bool {
  step = offset - @at
  not @is_reading and 0 < @stride <= 2 * step and step <= 4 * @stride
}

// A first step out of the header may well be a seek to where its work begins.
fn Strand.try_step(edit self, offset: Size, scale: Scale) {
  step = offset - @at
  is_alike = @is_confirmed_by(offset)
  if not is_alike { self = Strand { start: @at, at: @at, began: @began } }

  plainly_read = max(2 * scale.usual, if @start > scale.header { scale.header } else { 0 })
  @is_reading = is_alike or step <= max(plainly_read, scale.trifle)
  @advance(offset)
}

pub data Worker {
  strand: Strand,
  left: Strand? = none,  // the reading that it may come back to from a hop
  offset: Size,
  furthest: Size = 0,  // of the offsets that it has moved from
  moved: Int,          // the look at which it last did
}

pub fn Worker.new(offset: Size, look: Int) -> Worker {
  Worker { strand: Strand { start: offset, at: offset, began: look }, offset, moved: look }
}

// Returns reading that it has now left for good.
pub fn Worker.move_to(edit self, offset: Size, look: Int, scale: Scale) -> Strand? {
  if offset == @offset { return none }
  @furthest = max(@furthest, replace(edit @offset, offset))
  @moved = look

  if @strand.leads_to(offset, scale) {
    @strand.advance(offset)
  } else if @left is some(earlier) and @returns_to(earlier, scale) {
    @strand = earlier
    @strand.advance(offset)
    @left = none
  } else if offset > @strand.at and not @strand.is_reading {
    @strand.try_step(offset, scale)
  } else {
    // A leap forward was reading after all, if the next step is like it.
    start = min(@strand.at, offset)
    last = replace(edit @strand, Strand { start, at: offset, began: look, stride: offset - start })
    if last.is_reading and (@left is none or last.length() > scale.trifle) {
      return replace(edit @left, last)
    }
  }

  if @strand.is_reading and @strand.at > scale.header { @left.take() } else { none }
}

fn Worker.returns_to(self, earlier: Strand, scale: Scale) -> Bool {
  earlier.leads_to(@offset, scale)
    and earlier.at - @offset <= max(earlier.stride, scale.trifle)
    and not @strand.is_confirmed_by(@offset)
}

// What it's reading, and what it may come back to.
pub fn Worker.strands(self) -> List<Strand> {
  var strands = List<Strand>()
  if @strand.is_reading { strands.push(@strand) }
  if @left is some(earlier) { strands.push(earlier) }
  strands
}
