// A time when offsets didn't account for all that was read, as when one file gives way to the
// next. Says how much of the count of bytes read in it was reading of the input.
import ./samples { Input }

// A count matches a size if it's within this share of it.
pub const tolerance = 0.1

// A descriptor at offset 0 may only have been opened, so that has to be seen in this many samples.
const sightings_at_start = 3

// Bigger files take longer, so one that's this many times any glimpsed would have been seen too.
const unseen_size_ratio = 4

// A longer time with no input open, if it's most of the spell, was spent on something else.
const max_gap_seconds = 2.0

// Running totals, or the difference of two. `done` is the work that offsets account for.
pub data Tally { seconds: F64 = 0.0, read: F64 = 0.0, done: F64 = 0.0 }

pub fn Tally.since(self, earlier: Tally) -> Tally {
  Tally {
    seconds: @seconds - earlier.seconds,
    read: @read - earlier.read,
    done: @done - earlier.done,
  }
}

pub fn Tally.add(edit self, more: Tally) {
  @seconds += more.seconds
  @read += more.read
  @done += more.done
}

// The sizes of the inputs in order, each with the total of those up to it.
pub type Sizes { totals: List<(Size, F64)> }

pub fn Sizes.new(inputs: [Input]) -> Sizes {
  var totals = List<(Size, F64)>(), total = 0.0
  for size in inputs.map(input => input.size).sorted() {
    total += F64(size)
    totals.push((size, total))
  }

  Sizes { totals }
}

fn Sizes.total_up_to(self, size: Int) -> F64 {
  count = @totals.partition_point(entry => entry.0 <= size)
  if count == 0 { 0.0 } else { @totals[count - 1].1 }
}

pub type Spell {
  pub readonly length: Tally = Tally {},
  gap: Tally = Tally {},             // the time since an input was last open
  opened: Map<Text, Size> = Map(),   // the files that were opened in it, and are still open
  glimpses: Map<Text, Int> = Map(),  // how often each file went by, with the count rising to match
  most_glimpses: Int = 0,
  sightings: Int = 0,  // the samples that had glimpses at offset 0
  largest_at_start: Size = 0,
  largest_glimpsed: Size = 0,
  pub readonly believed_bytes: F64 = 0.0,  // the quick reading that offsets do account for
  pub readonly glimpsed_bytes: F64 = 0.0,
  pub readonly has_skims: Bool = false,  // whether inputs were seen being gone through
}

pub fn Spell.new() -> Spell { Spell {} }

// Forgets all but the files that are open, which may yet be skimmed.
pub fn Spell.restart(edit self) { self = Spell { opened: @opened } }

// `has_input` is whether one was open at either end of the step.
pub fn Spell.lengthen(edit self, step: Tally, has_input: Bool) {
  if not has_input { return @gap.add(step) }
  if @gap.seconds > max(max_gap_seconds, @length.seconds) { @gap.read = 0.0 }
  @length.add(replace(edit @gap, Tally {}))
  @length.add(step)
}

pub fn Spell.open(edit self, name: Str, size: Size) { @opened[name] = size }
pub fn Spell.close(edit self, name: Str) { _ = @opened.swap_remove(name) }

// A file went by, and was last seen at this offset. Two offsets may be enough to believe it.
pub data Glimpse { name: Text, size: Size, offset: Size, is_believed: Bool }

// Adds the glimpses of one sample.
pub fn Spell.glimpse(edit self, glimpses: [Glimpse]) {
  claim if glimpses.is_empty() { @has_skims == old @has_skims }

  if glimpses.any(glimpse => glimpse.offset == 0) { @sightings += 1 }
  for glimpse in glimpses {
    edit times = @glimpses.get_or_insert(glimpse.name, 0)
    times += 1
    @most_glimpses = max(@most_glimpses, times)
    @glimpsed_bytes += F64(glimpse.size)
    if glimpse.is_believed { @believed_bytes += F64(glimpse.size) }
    if glimpse.offset > 0 {
      @believe_skims(glimpse.size)
    } else {
      @largest_at_start = max(@largest_at_start, glimpse.size)
      if @sightings >= sightings_at_start { @believe_skims(@largest_at_start) }
    }
  }
}

fn Spell.believe_skims(edit self, size: Size) {
  @has_skims = true
  @largest_glimpsed = max(@largest_glimpsed, size)
}

pub fn Spell.opened_bytes(self) -> F64 { @opened.values().sum(size => F64(size)) }

// Whether any files that it went through are just those that it has gone on to read.
pub fn Spell.is_of_open_files(self, swelling: F64) -> Bool {
  if not @has_skims { return true }
  @surplus(swelling) <= (1.0 + tolerance) * swelling * @opened_bytes()
    and @glimpses.all((name, _) => @opened.has(name))
}

// Whether the converter has gone back to the start of what it skimmed.
pub fn Spell.has_started_over(self) -> Bool {
  @opened.any((name, size) => {
    is_first = @glimpses.has(name) or @glimpses.all((other, _) => name < other)
    is_first and size <= unseen_size_ratio * @largest_glimpsed
  })
}

// The count that's left once each byte of slow reading has had `swelling` of it.
fn Spell.surplus(self, swelling: F64) -> F64 {
  @length.read - swelling * (@length.done - @believed_bytes)
}

// The most that it can have gone through, in a folder of this size.
pub fn Spell.limit(self, swelling: F64, sizes: Sizes, folder_bytes: F64) -> F64 {
  if @is_of_open_files(swelling) { return @opened_bytes() }
  F64(@most_glimpses) * min(sizes.total_up_to(unseen_size_ratio * @largest_glimpsed), folder_bytes)
}

// The input that was read beyond what offsets account for. The count is taken to be as swollen as
// it is in slow reading, unless this was a pass of its own and matches without that.
pub fn Spell.bytes(self, swelling: F64, limit: F64, is_own_pass: Bool) -> F64 {
  claim not (result < 0.0)

  surplus = @surplus(swelling)
  is_unswollen = is_own_pass and is_match(surplus, limit)
  quick = min(if is_unswollen { surplus } else { surplus / swelling }, limit)
  max(quick - @believed_bytes, 0.0)
}

pub fn is_match(count: F64, size: F64) -> Bool { (count - size).abs() <= tolerance * size }
