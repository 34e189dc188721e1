// Counts the reading that was too quick for offsets to follow.
//
// Where the converter is seen going through inputs that fast, and its count of bytes read rises to
// match, that's reading of the input. A pipe swells the count too, so that's measured while offsets
// are being followed, and allowed for.
import ./margins
import ./samples { Input }
import ./spell { Glimpse, Sizes, Spell, Tally, is_match, tolerance }
import ./sweep { Sweep }
import ./timeline { Stretch, Timeline }
import ./tracker { Tracker }

// The count is compared with offsets over this many samples before it's believed.
const moves_to_measure = 4

// A file's time open, up to a move back or from one.
data Stint {
  read_before: F64,  // the count at the sample before it
  offset: Size = 0,
  is_believed: Bool = false,  // whether its sweep takes it to have read the whole file
  is_followed: Bool = false,
  was_ever_followed: Bool = false,
}

// A look at a header isn't going through a file, and nor is one at an index before going back.
fn Stint.may_be_a_look(self, sweep: Sweep, has_gone_back: Bool) -> Bool {
  if @offset <= sweep.header_bytes() { return @offset > 0 or has_gone_back }
  has_gone_back and not @is_believed and sweep.size - @offset <= margins.back(sweep.size)
}

pub type Skims {
  sizes: Sizes,
  last: Tally,
  stints: Map<Text, Stint> = Map(),
  left_off: Map<Text, Size> = Map(),  // where the last stint ended, in the files that it's still at
  spell: Spell = Spell.new(),
  followed: Tally = Tally {},  // the steps in which offsets accounted for everything
  followed_moves: Int = 0,
  settled: F64 = 0.0,  // what spells that are over have added
  unseen: F64 = 0.0,  // what they'd add if files were skimmed as they're opened
  pub readonly bytes: F64 = 0.0,  // the reading that offsets don't account for
  pub readonly quick_bytes: F64 = 0.0,  // all quick reading, even if they do
  pub readonly header_bytes: F64 = 0.0,  // of skimmed files, which offsets won't count again
  pub readonly is_before_each: Bool = false,  // whether a file was skimmed just before it was read
  pub readonly since_quick_pass: Timeline? = none,  // the work since the last one ended
}
  claim not (@unseen < 0.0)

pub fn Skims.new(inputs: [Input], at: F64, read: F64) -> Skims {
  claim result.is_blank()

  Skims { sizes: Sizes.new(inputs), last: Tally { seconds: at, read } }
}

// Until then, `bytes` may be swollen.
pub fn Skims.is_measured(self) -> Bool { @followed_moves >= moves_to_measure }

// The pace without any skims, unless the converter is in the middle of a quick pass.
pub fn Skims.slow_pace(self) -> Stretch? {
  if @is_quick_pass() or not @is_measured() {
    none
  } else {
    Stretch { bytes: @followed.done, seconds: @followed.seconds }
  }
}

// Whether this spell is much of the recent work, and not one of many between slow files.
fn Skims.is_quick_pass(self) -> Bool {
  @spell.has_skims
    and not @spell.is_of_open_files(@swelling())
    and 3.0 * @spell.length.read / @swelling()
      >= @last.done + @bytes - (@since_quick_pass?.initial() else 0.0)
}

// How much the count rises for each byte of input.
pub fn Skims.swelling(self) -> F64 {
  if @is_measured() { max(@followed.read / @followed.done, 1.0) } else { 1.0 }
}

// Whether no input has been seen being gone through quickly, and nothing is counted for that.
pub spec fn Skims.is_blank(self) -> Bool {
  not @spell.has_skims
    and not @is_before_each
    and @settled == 0.0
    and @quick_bytes == 0.0
    and @bytes == 0.0
}

// Whether each file that was open at the last sample had been followed, or was inside its header.
pub spec fn Skims.has_only_looks(self, tracker: Tracker) -> Bool {
  every name, stint in @stints { stint.is_no_skim(name, tracker) }
}

spec fn Stint.is_no_skim(self, name: Str, tracker: Tracker) -> Bool {
  @was_ever_followed or (@offset > 0 and tracker.is_in_header(name, @offset))
}

// `tracker` has already seen this sample.
pub fn Skims.observe(edit self, tracker: Tracker, at: F64, read: F64) {
  // Whatever else the converter reads, looks at headers never turn that into reading of the input.
  claim if (old self).is_blank() and (old self).has_only_looks(tracker) { @is_blank() }

  // Quick reading that has been settled stays counted, whatever comes after it.
  claim if 0.0 <= old @settled <= 1e30 { not (@settled < old @settled) }
  claim if 0.0 <= @settled <= 1e30 { not (@bytes < @settled) }

  now = Tally { seconds: at, read, done: tracker.bytes_done }
  step = now.since(@last)
  had_input = not @stints.is_empty()
  has_ended_any = @end_stints(tracker, read)
  is_followed = @follow_stints(tracker) and not has_ended_any and not tracker.has_new_split
  if is_followed { @followed.add(step) }

  is_followed_move = is_followed and step.done > 0.0
  if is_followed_move { @followed_moves += 1 }
  if is_followed_move and @is_measured() {
    @end_spell(tracker)
  } else {
    @spell.lengthen(step, had_input or not @stints.is_empty())
  }

  @bytes = @settled
  if @spell.has_skims or @is_before_each { @bytes += @spell_bytes(tracker, false) }
  if edit @since_quick_pass is some(timeline) { timeline.record(at, now.done + @bytes) }
  @last = now
}

// For when offsets have just taken in work that was done before the watch began.
pub fn Skims.restart_spell(edit self) {
  @spell.restart()
  @bytes = @settled
}

// Returns whether any file was closed, or went back.
fn Skims.end_stints(edit self, tracker: Tracker, read: F64) -> Bool {
  claim if (old self).has_only_looks(tracker) { @spell.has_skims == old @spell.has_skims }

  ended = @stints.filter_map((name, stint) => {
    is_over = not tracker.is_open(name) or (tracker.looks.get(name)?.has_arrived else false)
    if is_over { (copy name, stint) } else { none }
  })

  var glimpses = List<Glimpse>()
  prove if @has_only_looks(tracker) {
    every pair in ended { pair.1.is_no_skim(pair.0, tracker) }
  }

  for (name, stint) in ended {
    invariant if (old self).has_only_looks(tracker) { glimpses.is_empty() }
    invariant @spell.has_skims == old @spell.has_skims

    _ = @stints.swap_remove(name)
    sweep = tracker.sweep(name)
    is_open = tracker.is_open(name)
    if is_open { @stints[name] = Stint { read_before: @last.read } } else { @spell.close(name) }

    is_repeat =
      @left_off.get(name) is some(at) and (stint.offset - at).abs() <= sweep.header_bytes()
    is_look = stint.may_be_a_look(sweep, is_open)
    if stint.offset > 0 and not is_look { @left_off[name] = stint.offset }

    is_matched = read - stint.read_before >= (1.0 - tolerance) * F64(sweep.size)
    if stint.was_ever_followed or not is_matched { continue }
    if not is_open and not sweep.is_past_header() { @header_bytes += F64(sweep.reach) }

    // Retrying one spot can raise the count as fast as skimming does.
    if is_look or is_repeat { continue }
    glimpses.push(Glimpse {
      name,
      size: sweep.size,
      offset: stint.offset,
      is_believed: stint.is_believed,
    })
  }

  @spell.glimpse(glimpses)
  if not ended.is_empty() {
    @left_off.retain((name, _) => tracker.is_open(name) or ended.any(pair => pair.0 == name))
  }

  not ended.is_empty()
}

// Returns whether some file is being followed, and so was every one that moved.
fn Skims.follow_stints(edit self, tracker: Tracker) -> Bool {
  var are_all_followed = true
  for name, look in tracker.looks {
    sweep = tracker.sweep(name)
    if not @stints.has(name) { @spell.open(name, sweep.size) }
    edit stint = @stints.get_or_insert(name, Stint { read_before: @last.read })
    stint.is_believed = sweep.accounts_for(look) and sweep.is_past_header() and sweep.is_near_end()
    is_followed = sweep.accounts_for(look) and tracker.is_long_visit(name)
    if not (is_followed and stint.is_followed) { are_all_followed = false }
    stint.offset = look.furthest
    stint.is_followed = is_followed
    if is_followed { stint.was_ever_followed = true }
  }

  are_all_followed and @stints.any((_, stint) => stint.is_followed)
}

fn Skims.spell_bytes(self, tracker: Tracker, has_started_over: Bool) -> F64 {
  claim not (result < 0.0)

  swelling = @swelling()
  limit = @spell.limit(swelling, @sizes, tracker.scope([]).bytes)
  @spell.bytes(swelling, limit, has_started_over or @spell.is_of_open_files(swelling))
}

fn Skims.end_spell(edit self, tracker: Tracker) {
  if @spell.length.seconds > 0.0 { @settle(tracker) }
  @spell = Spell.new()
}

fn Skims.settle(edit self, tracker: Tracker) {
  claim if 0.0 <= old @settled <= 1e30 { not (@settled < old @settled) }

  bytes = @spell_bytes(tracker, @spell.has_started_over())
  opened = @spell.opened_bytes()

  // A skim can fall between two samples, but so can a check of the last file's output.
  if not @spell.has_skims and not @is_before_each {
    if is_match(bytes, opened) { @unseen += bytes }
    return
  }

  @settled += bytes
  @quick_bytes += bytes + @spell.believed_bytes
  if not @spell.has_skims { return }

  // With every file open at once, a skim of each is a pass over the folder.
  if @is_quick_pass() or is_match(opened, tracker.scope([]).bytes) {
    @since_quick_pass = Timeline.new(@last.seconds, @last.done + @settled)
  } else if @spell.is_of_open_files(@swelling())
      and bytes >= (1.0 - tolerance) * @spell.glimpsed_bytes {
    @is_before_each = true
    @quick_bytes += @unseen
    @settled += replace(edit @unseen, 0.0)
  }
}
