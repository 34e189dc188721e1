// Keeps track of a converter's processes: the first one, and all that descend from it.
import ./procfs { Process }

// Other processes are looked at again this often, in case a pid was reused between two updates.
const updates_between_full_looks = 40

data Member { process: Process, bytes_read: Size? = none }

pub type Family {
  root: Int,
  watcher: Int,               // this program, which may itself descend from the root
  members: Map<Int, Member>,  // parents come before their children
  strangers: Set<Int> = Set(),
  departed_bytes: Int = 0,  // read by members that no other member waited for
  updates: Int = 0,
}

pub fn Family.new(root: Process, watcher: Int) -> Family {
  Family { root: root.pid, watcher, members: Map.of_pairs([(root.pid, Member { process: root })]) }
}

// `pids` are all of the machine's.
pub fn Family.update<E>(edit self, pids: [Int], look_up: fn(Int) -> Process? fails E) {
  var staying = Map<Int, Member>()
  for pid, member in @members {
    if look_up(pid) is some(process) and process.started == member.process.started {
      staying[pid] = Member { ..member, process }
    } else if not @members.has(member.process.parent) {
      @departed_bytes += member.bytes_read else 0
    }
  }

  @members = staying
  @updates += 1
  if @updates % updates_between_full_looks == 0 { @strangers = Set() }

  var newcomers = List<Process>()
  for pid in pids {
    if pid == @watcher or @members.has(pid) or @strangers.has(pid) { continue }
    if look_up(pid) is some(process) { newcomers.push(process) }
  }

  @adopt(newcomers)
  @strangers = Set.of(pids.filter(pid => not @members.has(pid)))
}

// A worker whose parent has already gone is known by its group or its session, if the root leads
// those. Pids wrap around, so a child may be listed before its parent.
fn Family.adopt(edit self, newcomers: [Process]) {
  loop {
    size = @members.size
    for process in newcomers {
      is_related =
        @members.has(process.parent) or process.group == @root or process.session == @root
      if is_related and not @members.has(process.pid) { @members[process.pid] = Member { process } }
    }

    if @members.size == size { return }
  }
}

pub fn Family.running(self) -> List<Int> {
  @members.filter_map((pid, member) => if member.process.has_exited { none } else { pid })
}

// The converter, or once that has gone, the first of its workers.
pub fn Family.eldest(self) -> procfs.Identity? {
  @members.get(try @running().first())?.process.identity()
}

// The total over every process that has been a member, or none if the kernel doesn't count.
//
// A child's count moves to its parent when it's waited for. Parents are read first, so that the
// total can only fall short for a moment, and never count a child twice.
pub fn Family.count_reads<E>(edit self, bytes_read: fn(Int) -> Size? fails E) -> Size? {
  var total = @departed_bytes, is_counted = false
  for pid in @members.keys() {
    edit member = @members.get(pid) else panic("it was just listed")

    // Only root may read a zombie's count.
    latest = bytes_read(pid) else if member.process.has_exited { member.bytes_read } else { none }
    if latest is some(count) {
      member.bytes_read = count
      total += count
      is_counted = true
    }
  }

  if is_counted { Size.of(total) } else { none }
}
