// Works out how much of a conversion is done, and at what pace.
//
// Offsets are the evidence wherever they're clear. The kernel's count of bytes read stands in for
// what they can't show: the work before the watch began, and files that pass between samples.
//
// This file takes in the samples. Each of its parts measures progress from one kind of evidence.
part by_offsets, by_count

import ./activity { Activity, Manner }
import ./head_start { HeadStart }
import ./lapses { Lapses }
import ./margins
import ./pauses { IdleEnds }
import ./progress { Basis, Progress, Span, nearly_all, pass_at, passes_needed }
import ./reading { Interval, Reading, Unread }
import ./rounds { Place, Rounds }
import ./samples { Handle, Sample, Setup }
import ./skims { Skims }
import ./timeline { Stretch, Timeline }
import ./tracker { Clarity, Scope, Tracker }

pub type Gauge {
  pub readonly tracker: Tracker,
  pub readonly now: F64 = 0.0,
  pub readonly processes: Size = 1,
  rounds: Rounds = Rounds.new(),
  readings: Map<Text, Reading> = Map(),  // of the open files
  skims: Skims,
  skimmed: F64 = 0.0,    // as much of their reading as is believed
  by_offsets: Timeline,  // including that
  by_count: Timeline?,   // the count of bytes read, if there is one
  activity: Activity,
  head_start: HeadStart?,   // if it was attached to
  startup_read: F64 = 0.0,  // the count of bytes read when an input was first seen open
  idle_ends: IdleEnds = IdleEnds.new(),
  lapses: Lapses = Lapses.new(),
  held_pass: Int? = none,       // what was last shown, while offsets stay in headers
  rereads_early: Bool = false,  // whether it read a file again before it had been to most
}

pub fn Gauge.new(setup: Setup, first: Sample) -> Gauge {
  start = setup.joined_after.map(age => HeadStart.new(age, first))
  read = start?.read else 0.0
  joined: List<Handle> = if start is none { [] } else { first.handles }
  var gauge = Gauge {
    tracker: Tracker.new(setup.inputs, joined),
    skims: Skims.new(setup.inputs, first.at, read),
    by_offsets: Timeline.new(first.at, 0.0),
    by_count: first.bytes_read.map(_ => Timeline.new(first.at, read)),
    activity: Activity.new(first.at),
    head_start: start,
  }

  gauge.observe(first)
  gauge
}

// Whether no later pass than this is being shown or is under way, and no file has been read in one.
spec fn Gauge.is_within(self, pass: Int, shown: Int) -> Bool {
  shown <= pass and @rounds.is_within(pass)
}

// The pass that the reading has got to, less all that headers could hold.
spec fn pass_by_amount(progress: Progress) -> Int {
  done = if progress.basis is :offsets { progress.done.low } else { progress.done.high }
  pass_at(done - progress.scope.bytes / 16.0, progress.scope)
}

// Whether each file whose offsets have just shown another reading has left pass 1.
spec fn Gauge.counts_rereadings(self, before: Rounds) -> Bool {
  every name, look in @tracker.looks {
    if @tracker.sweeps.get(name) is some(sweep) and before.is_read_again(name, look, sweep) {
      @rounds.pass_of(name) >= 2
    }
  }
}

spec fn Gauge.has_placed_all(self) -> Bool { @head_start?.has_placed_all() else true }

pub fn Gauge.observe(edit self, sample: Sample) {
  // Hops to headers, however many, stay within the passes that were reached before them. The claim
  // on `progress` carries that on to what's shown.
  claim every pass: Int {
    if (old @tracker).is_hop(sample.handles)
        and (old self).is_within(pass, (old @held_pass) else (old self).progress([])?.pass else 1) {
      @held_pass is some(held) and @is_within(pass, held)
    }
  }

  claim @counts_rereadings(old @rounds)

  // The work that's been seen only falls when quick reading is revised down, when a file turns out
  // to be split, or while the files that were open at an attach are being placed.
  claim if (old self).has_placed_all()
      and not @tracker.has_new_split
      and not (@skimmed < old @skimmed) {
    not (@by_offsets.highest() < (old @by_offsets).highest())
  }

  @held_pass = if @tracker.stays_in_headers(sample.handles) { @pass_to_hold() } else { none }

  is_starting = @tracker.current is none
  had_reread = @tracker.files_followed(2) > 0
  done_before = @tracker.bytes_done
  skimmed_before = @skimmed
  @tracker.observe(sample.handles)
  if not had_reread and @tracker.files_followed(2) > 0 {
    @rereads_early = 2 * @tracker.files_followed(1) <= @tracker.scope([]).files
  }

  interval = Interval { from: @now, to: sample.at }
  @move_to(sample.at)
  @processes = sample.processes
  @idle_ends.observe(
    @now,
    has_begun: @tracker.current is not none,
    has_input_open: not sample.handles.is_empty(),
  )

  if sample.bytes_read is some(read) { @follow_count(interval, F64(read), is_starting) }

  if is_starting { @startup_read = @bytes_read() }
  if @by_count is not none { @follow_skims() }
  if @tracker.has_new_split and @tracker.bytes_done < done_before { @take_back_leap() }
  @by_offsets.record(@now, @bytes_seen())
  if edit @head_start is some(start) and start.place_files(@tracker) { @measure_from_now() }
  @readings.retain((name, _) => @tracker.is_open(name))
  if not @tracker.looks.is_empty() { @follow_moves(interval) }

  @activity.observe_offsets(
    interval,
    sample.handles,
    @tracker,
    has_advanced: @tracker.bytes_done > done_before,
    has_skimmed: @skimmed > skimmed_before,
  )

  if @activity.is_getting_somewhere(@now) { @activity.note_manner(@present_manner()) }
}

fn Gauge.follow_count(edit self, interval: Interval, read: F64, is_starting: Bool) {
  rise = read - @bytes_read()
  edit reads = @by_count else return
  @activity.observe_count(interval, rise, @now - reads.last_advance(), is_starting)
  reads.record(@now, read)
}

fn Gauge.pass_to_hold(self) -> Int { @held_pass else @progress([])?.pass else 1 }

fn Gauge.follow_skims(edit self) {
  @skims.observe(@tracker, @now, @bytes_read())

  // While offsets are clear, a count that may be swollen adds no more to what it has shown.
  before = @skimmed
  is_believed = @skims.is_measured() or @tracker.clarity() is not :clear
  @skimmed = if is_believed { @skims.bytes } else { min(@skims.bytes, before) }
  if @skimmed < before { @by_offsets.shrink_to(@bytes_seen()) }
  if @skimmed > before { @activity.note_move(@now) }
}

fn Gauge.follow_moves(edit self, interval: Interval) {
  claim every pass: Int {
    if (old @rounds).is_within(pass)
        and every name, look in @tracker.looks { @tracker.is_in_header(name, look.furthest) } {
      @rounds.is_within(pass)
    }
  }

  claim @counts_rereadings(old @rounds)

  @activity.note_move(@now)
  @rounds.count_move()
  whole_pass = nearly_all * @tracker.scope([]).bytes - @skimmed - @bytes_missed()
  for name, look in @tracker.looks {
    invariant every file, seen in @tracker.looks {
      if @tracker.sweeps.get(file) is some(sweep)
          and (old @rounds).is_read_again(file, seen, sweep) {
        if _rest.has(file) {
          @rounds.is_read_again(file, seen, sweep)
        } else {
          @rounds.pass_of(file) >= 2
        }
      }
    }

    @rounds.observe(name, look, @tracker.sweep(name), whole_pass)
  }

  // Only now is it known which pass is under way.
  for name, look in @tracker.looks {
    sweep = @tracker.sweep(name)
    place = @rounds.place(name, sweep)
    edit reading = @readings.get_or_insert(name, Reading.new(sweep.size, @now, place))
    reading.observe(interval, place, look)
    if @tracker.parts(name) is some(parts) { reading.observe_parts(interval, parts) }
  }
}

// All the work so far is put down to the head start.
fn Gauge.measure_from_now(edit self) {
  @skims.restart_spell()
  @skimmed = @skims.bytes
  @by_offsets = Timeline.new(@now, @bytes_seen())
  read = @bytes_read()
  if edit @head_start is some(start) { start.extend_to(@now, read) }
}

// A worker that began alone was taken to have read all that came before its part.
fn Gauge.take_back_leap(edit self) {
  if @is_attached() { @measure_from_now() } else { @by_offsets.shrink_to(@bytes_seen()) }
}

// The converter ends some time after the last sample.
pub fn Gauge.end_at(edit self, at: F64) { @move_to(at) }

fn Gauge.move_to(edit self, at: F64) {
  @lapses.note_gap(at - @now)
  @now = at
}

// Whether the watcher looked away for long enough to have missed work that matters.
pub fn Gauge.has_lapsed(self) -> Bool { @lapses.matter(@now) }

pub fn Gauge.is_attached(self) -> Bool { @head_start is not none }

// How long the converter has been running.
pub fn Gauge.age(self) -> F64 { (@head_start?.age else 0.0) + @now }

fn Gauge.bytes_seen(self) -> F64 { @tracker.bytes_done + @skimmed }

fn Gauge.quick_bytes(self) -> F64 { max(@skims.quick_bytes, @skimmed) }

// Whether enough of the reading was too quick to follow for the pass and the pace to depend on it.
fn Gauge.has_skims(self) -> Bool {
  @quick_bytes() > 0.1 * min(@bytes_seen(), @tracker.scope([]).bytes)
}

fn Gauge.bytes_read(self) -> F64 {
  if @by_count is some(reads) { reads.initial() + reads.gained() } else { 0.0 }
}

// The rise in that count, leaving out any head start.
fn Gauge.read_while_watched(self) -> F64 { @bytes_read() - (@head_start?.read else 0.0) }

pub fn Gauge.clarity(self) -> Clarity { @manner().clarity }

// A converter that's in a rut is judged by how it was before.
fn Gauge.manner(self) -> Manner {
  @activity.manner_before_rut(@now, @by_offsets) else @present_manner()
}

fn Gauge.present_manner(self) -> Manner {
  Manner { clarity: @present_clarity(), glimpsed_share: @tracker.glimpsed_share() }
}

// Files that went by too fast don't count against the offsets once their reading is accounted for,
// and looks at headers don't once most of the folder has been followed, or the count shows no more.
fn Gauge.present_clarity(self) -> Clarity {
  clarity = @tracker.clarity()
  if clarity is not :fleeting | :motionless or not @skims.is_measured() { return clarity }
  if @has_skims() { return :clear }
  if clarity is :motionless { return clarity }

  folder_bytes = @tracker.scope([]).bytes
  has_followed_most = 2.0 * @tracker.bytes_done > folder_bytes
  if has_followed_most or @explains_count(folder_bytes) { :clear } else { clarity }
}

// Whether the count has risen by no more than the work that was seen, and a look at every header.
fn Gauge.explains_count(self, folder_bytes: F64) -> Bool {
  @read_while_watched()
    <= @skims.swelling() * @by_offsets.gained() + margins.all_headers(folder_bytes)
}

// The file has to have been opened.
pub fn Gauge.place(self, name: Str) -> Place { @rounds.place(name, @tracker.sweep(name)) }

// What the files that are being read still need.
pub fn Gauge.unread(self) -> List<Unread> {
  if @activity.is_in_rut(@now, @by_offsets) { return [] }
  @readings.values().flat_map(reading => reading.unread(@now))
}

// Returns none if nothing that's been seen measures progress. `kinds` are the kinds of file that
// this converter is known to read.
pub fn Gauge.progress(self, kinds: [Text]) -> Progress? {
  // After a hop, only the amount that has been read can show a later pass, on any basis.
  claim every pass: Int {
    if result is some(progress) and @held_pass is some(held) and @is_within(pass, held) {
      progress.pass <= max(pass, pass_by_amount(progress))
    }
  }

  // By offsets, the pass is at least the current file's. The run is held to make that many, unless
  // the file is being retried or is more than a pass ahead of the folder.
  claim if result is some(progress) and progress.basis is :offsets {
    @tracker.current is some(name)
      and progress.pass >= @place(name).pass
      and progress.is_of_one_file == @is_ahead_alone(name, progress.folder_passes)
      and (progress.is_of_one_file or progress.least_passes >= @place(name).pass)
  }

  // If all of the run was seen and none was too quick, no other reading can make it any later.
  claim if result is some(progress) and progress.basis is :offsets and @has_seen_all() {
    if not progress.has_skims and not @skims.is_before_each {
      @tracker.current is some(name) and progress.pass == @place(name).pass
    }
  }

  scope = @tracker.scope(kinds)
  if scope.bytes == 0.0 { return none }
  match @clarity() {
    :clear => @progress_by_offsets(scope)
    :nothing_opened => none  // Whatever it's reading, it may not be this folder.
    :too_soon => none
    :motionless | :fleeting | :erratic => @progress_by_count(scope, try @by_count)
  }
}

// While offsets stay in headers, an inferred pass only rises by more reading than they all hold.
fn Gauge.believed_pass(self, inferred: Int, bytes: F64, scope: Scope) -> Int {
  held = @held_pass else return inferred
  min(inferred, max(held, pass_at(bytes - margins.all_headers(scope.bytes), scope)))
}

// The size of the files that it may have read. Reading that offsets don't account for may have been
// of any.
pub fn Gauge.bytes_reached(self, progress: Progress) -> F64 {
  claim not (result > progress.scope.bytes)

  most_done = max(progress.done.high, @bytes_read() / @skims.swelling())
  reached = match progress.basis {
    :offsets => @tracker.bytes_begun() + max(most_done - @tracker.bytes_done, 0.0)
    :read_count => max(@tracker.bytes_opened, most_done)
  }

  min(reached, progress.scope.bytes)
}

// When each share of the work was done, on the timeline that `basis` names.
pub fn Gauge.time_at(self, basis: Basis, share: F64) -> F64 {
  match basis {
    :offsets => @by_offsets.time_at(share)
    :read_count => (@by_count else panic("progress had this basis")).time_at(share)
  }
}

// The time before an input was first seen open, and since one last was.
pub fn Gauge.idle_seconds(self) -> F64 { @idle_ends.seconds(@now) }

// The longest silence between reads, or 0 if it has read steadily.
pub fn Gauge.pause_seconds(self, basis: Basis) -> F64 {
  (if basis is :offsets { @activity.offset_pauses } else { @activity.count_pauses }).seconds()
}

// The size of each kind of file that it hasn't opened, and may have read before the watch began.
pub fn Gauge.kinds_maybe_read(self) -> Map<Text, F64> {
  @head_start?.kinds_maybe_read(@tracker, @bytes_read()) else Map()
}

// The part of the work that was watched, or was in files that were open at an attach.
pub fn Gauge.watched(self, basis: Basis) -> Span {
  match basis {
    :offsets => Span { low: @bytes_seen(), high: @bytes_seen() }
    :read_count => input_in(@read_while_watched())
  }
}
