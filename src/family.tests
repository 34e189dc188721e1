fn process(pid: Int, parent: Int, session: Int = 1, started: Int = 0) -> Process {
  Process { pid, parent, group: session, session, started, has_exited: false }
}

fn Family.see(edit self, machine: [Process]) -> List<Int> {
  @update(machine.map(each => each.pid), pid => copy machine.first_where(each => each.pid == pid))
  @running().sorted()
}

const root = process(50, 1)

test "descendants are followed, but not strangers or the watcher" {
  var family = Family.new(root, watcher: 99)
  machine = [process(7, 60), process(20, 1), root, process(60, 50), process(99, 50)]
  expect family.see(machine) == [7, 50, 60]
}

test "a worker is still followed once its parent has gone" {
  var family = Family.new(root, watcher: 99)
  _ = family.see([root, process(60, 50)])
  expect family.see([process(60, 1), process(61, 1, session: 50)]) == [60, 61]
  expect family.see([Process { ..process(60, 1), has_exited: true }]).is_empty()
}

test "a stranger that takes a worker's pid isn't followed" {
  var family = Family.new(root, watcher: 99)
  _ = family.see([root, process(60, 50)])
  expect family.see([root, process(60, 1, started: 9)]) == [50]
}

test "a worker's reads count once, whether or not a member waits for it" {
  var family = Family.new(root, watcher: 99)
  _ = family.see([root, process(60, 50), process(61, 1, session: 50)])
  expect family.count_reads(_ => 100) == 300
  _ = family.see([root])
  expect family.count_reads(_ => 200) == 300
  expect family.count_reads(_ => none) is none
}
