// Keeps one watch's record up to date. Trouble with that never ends a watch that's under way.
import error
import ./record { Closing, Live, Record, Sight }
import ./watches { Slot }

// A power cut may lose what has been seen since the record was synced.
const sync_interval = 10m

// With no slot, no record is kept.
pub type Keeper { slot: Slot?, live: Live?, synced: MonotonicTime, has_warned: Bool = false }

pub fn Keeper.new(take slot: Slot?, take live: Live? = none) -> Keeper {
  Keeper { slot, live, synced: Clock.monotonic() }
}

pub fn warn(why: LogLine) {
  Log.line("waitup: going on without a record of this watch: {why}")
}

pub fn refuse(why: LogLine) -> never {
  fail error.other("a watch in the background needs a record, and can't keep one: {why}")
}

pub fn Keeper.number(self) -> Int? { @slot?.number }

pub fn Keeper.begin(edit self, sight: Sight) {
  slot = @slot else return
  slot.begin(Record { written: Clock.now(), live: @live, sight }) catch e {
    if @live?.is_background == true { refuse("{e}") }
    warn("{e}")
    @slot = none
  }
}

pub fn Keeper.update(edit self, sight: fn() -> Sight) {
  if @slot is none { return }
  is_durable = Clock.monotonic() - @synced >= sync_interval
  @save(Record { written: Clock.now(), live: @live, sight: sight() }, is_durable)
}

pub fn Keeper.is_told_to_stop(self) -> Bool {
  slot = @slot else return false
  @live?.is_background == true and (slot.is_told_to_stop() catch _ { false })
}

pub fn Keeper.close(edit self, sight: Sight, closing: Closing) {
  @save(Record { written: Clock.now(), live: @live, sight, closing }, is_durable: true)
  @slot = none
}

fn Keeper.save(edit self, record: Record, is_durable: Bool) {
  slot = @slot else return
  as_cleanup(() => slot.save(record, is_durable)) catch e {
    if not @has_warned {
      Log.line("waitup: this watch's record can't be updated: {e}")
    }

    @has_warned = true
    return
  }

  if is_durable { @synced = Clock.monotonic() }
}
