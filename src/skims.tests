import ./forecast { Knowledge }
import ./foretold { passes_learned }
import ./gauge { Gauge }
import ./planned { Leg, Plan, other_file }
import ./runs

const recording = 100_000_000

type Order = folder_first | each_first

// One worker skims every recording, and converts it.
fn skimming(files: Size, skim_ms: Int, convert_ms: Int, order: Order) -> List<Leg> {
  List.filled_by(2 * files, index => {
    (file, pass) = match order {
      :folder_first => (index % files, index / files + 1)
      :each_first => (index / 2, index % 2 + 1)
    }

    Leg { file, ms: if pass == 1 { skim_ms } else { convert_ms }, to: recording, pass }
  })
}

fn plan_of(files: Size, take legs: List<Leg>) -> Plan {
  Plan { sizes: List.filled(files, recording), workers: [legs], shows_count: true }
}

test "a quick first pass stays counted" {
  order = each(Order.all)
  watched = plan_of(10, skimming(10, 200, 10_000, order)).watch((gauge, truth) => {
    if gauge.now < 43.0 { return }
    progress = gauge.progress([]) else panic("none")
    expect (progress.done.middle() - F64(truth.input_read)).abs() <= 0.04 * 2e9
    expect progress.pass == 2
    expect forecast.forecast(gauge, progress, Knowledge { told: 2 }) is :finish(wait)
      and wait.shortest <= truth.left <= wait.longest
  })

  expect passes_learned(watched) == 2
}

type Files = Int where 4 <= it <= 16
type SkimMs = Int where 20 <= it <= 700
type ConvertMs = Int where 4000 <= it <= 8000
type Swelling = Int where 1 <= it <= 3
type Workers = Int where 1 <= it <= 3

// The same legs for each worker, in files of its own.
fn for_workers(workers: Size, files_each: Size, legs: [Leg]) -> Plan {
  Plan {
    sizes: List.filled(workers * files_each, recording),
    workers: List.filled_by(workers, worker => {
      legs.map(leg => {
        Leg {
          ..leg,
          file: if leg.file == other_file { leg.file } else { leg.file * workers + worker },
        }
      })
    }),
    shows_count: true,
  }
}

test "however quick a pass is, once it has been seen the figures are of all that was read" (
  files: Files,
  skim_ms: SkimMs,
  convert_ms: ConvertMs,
  order: Order,
  reads_per_byte: Swelling,
  workers: Workers,
) {
  legs = skimming(files, skim_ms, convert_ms, order).map(leg => Leg { ..leg, reads_per_byte })
  var seen_at: F64? = none, seen_in_headers = 0
  watched = for_workers(workers, files, legs).watch((gauge, truth) => {
    place = truth.places[0]
    is_mid_skim = place.leg.pass == 1 and recording / 10 < place.offset() < recording / 10 * 9
    if is_mid_skim and seen_at is none { seen_at = gauge.now }
    if place.leg.pass == 1 and place.offset() <= recording / 16 {
      seen_in_headers += place.offset()
    }

    // The figures are checked while a file is well into its conversion.
    if seen_at is none or place.leg.pass == 1 or place.ms < 3000 { return }
    progress = gauge.progress([]) else panic("none")
    expect (progress.done.middle() - F64(truth.input_read)).abs()
      <= 0.03 * 2.0 * progress.scope.bytes
    expect progress.pass == 2
    :finish(wait) = forecast.forecast(gauge, progress, Knowledge { told: 2 }) else panic("no range")
    expect wait.shortest <= truth.left <= wait.longest

    // The quick pass is over, so the early end has no reason to be at its speed. It does allow for
    // as much of a header as a sample caught being skimmed, which may have been read twice.
    doubt = convert_ms * seen_in_headers / recording * 1ms
    if order is :folder_first { expect wait.shortest + doubt + 1s >= truth.left / 2 }
  })

  if seen_at is not none { expect passes_learned(watched) == 2 }
}

test "files that went by quickly stay counted when the rest of the pass is slow" (
  quick: Files,
  slow: Files,
  skim_ms: SkimMs,
  reads_per_byte: Swelling,
) {
  legs = List.filled_by(quick + slow, file => {
    Leg { file, ms: if file < quick { skim_ms } else { 5000 }, to: recording, reads_per_byte }
  })

  var is_seen = false
  watched = plan_of(quick + slow, legs).watch((gauge, truth) => {
    place = truth.places[0]
    if place.leg.file < quick and place.offset() > recording / 10 { is_seen = true }
    if not is_seen or place.leg.file < quick or place.ms < 3000 { return }
    progress = gauge.progress([]) else panic("none")
    expect (progress.done.middle() - F64(truth.input_read)).abs() <= 0.03 * progress.scope.bytes
    expect progress.pass == 1
  })

  if is_seen { expect passes_learned(watched) == 1 }
}

// What a converter that makes one pass may do besides.
type Extra =
  | looks_at_every_header(SkimMs)
  | looks_at_every_header_last(SkimMs)
  | looks_at_each_index
  | reads_a_table_first(ConvertMs)
  | checks_each_output(SkimMs)
  | reads_its_output_last(ConvertMs)
  | reads_a_tiny_file_last

fn check_one_pass(
  files: Files,
  convert_ms: ConvertMs,
  reads_per_byte: Swelling,
  workers: Workers,
  extras: [Extra],
) {
  var first = List<Leg>(), before = List<Leg>(), after = List<Leg>(), last = List<Leg>()
  for extra in extras.first_items(4) {
    match extra {
      :looks_at_every_header(ms) =>
        first += List.filled_by(files, file => Leg { file, ms, to: 4096 })
      :looks_at_every_header_last(ms) =>
        last += List.filled_by(files, file => Leg { file, ms, to: 4096 })
      :looks_at_each_index =>
        before = [Leg { file: 0, ms: 200, from: recording - 50_000, to: recording }]
      :reads_a_table_first(ms) => first.push(Leg { file: other_file, ms, to: files * recording })
      :checks_each_output(ms) => after = [Leg { file: other_file, ms, to: recording }]
      :reads_its_output_last(ms) => last.push(Leg { file: other_file, ms, to: files * recording })
      :reads_a_tiny_file_last => last.push(Leg { file: files, ms: 300, to: 100_000 })
    }
  }

  var legs = first
  for file in 0..files {
    legs += before.map(leg => Leg { ..leg, file })
    legs += [Leg { file, ms: convert_ms, to: recording, reads_per_byte }] + after
  }

  var plan = for_workers(workers, files, legs + last)
  plan.sizes.grow_by(workers, 100_000)
  watched = plan.watch((gauge, truth) => {
    progress = gauge.progress([]) else return
    if progress.basis is :read_count { return }  // That's said to be rough, and from any source.
    expect progress.done.low <= F64(truth.input_read) + 0.03 * progress.scope.bytes
    if truth.places.any(place => place.leg.file < files * workers) { expect progress.pass == 1 }
  })

  expect passes_learned(watched) == 1
}

test "other reading, and looks at headers, are never an extra pass" (
  files: Files,
  convert_ms: ConvertMs,
  reads_per_byte: Swelling,
  workers: Workers,
  extras: [Extra],
) {
  check_one_pass(files, convert_ms, reads_per_byte, workers, extras)
}

test "a tiny file's skim doesn't vouch for a recording that was only seen opened" {
  check_one_pass(15, 4951, 1, 2, [
    :reads_its_output_last(5689),
    :looks_at_every_header_last(23),
    :reads_a_tiny_file_last,
    :reads_its_output_last(4000),
  ])
}

test "hops among workers aren't skims, though the count rises by a file's size around them" {
  legs = List.filled_by(8, file => {
    [
      Leg { file, ms: 750, to: recording / 5 },
      Leg { file, ms: 250, from: 512, to: 512 },
      Leg { file, ms: 3000, from: recording / 5, to: recording },
    ]
  })

  watched = for_workers(8, 8, legs.flat_map(visit => copy visit[..]))
    .watch((gauge, _) => { expect gauge.progress([])?.has_skims != true })

  expect runs.learn(watched, :succeeded)?.shape?.is_counted == true
}

// Workers that take files of many sizes in turn, at so many bytes a millisecond in each pass.
fn mixed_sizes(files: Size, workers: Size, speeds: [Int], reads_per_byte: Size) -> Plan {
  sizes = List.filled_by(files, file => Size((1 + file * 17 % 30) * 10_000_000))
  var plan = Plan { sizes, workers: List.filled(workers, []), shows_count: true }
  for speed in speeds {
    for file, size in plan.sizes {
      idlest = plan.workers.find_min_by(legs => legs.sum(leg => leg.ms)) else panic("no workers")
      plan.workers[idlest].push(Leg { file, ms: size / speed, to: size, reads_per_byte })
    }
  }

  plan
}

test "what was shown as read stays so while many workers keep the count from being measured" {
  var most = 0.0
  _ = mixed_sizes(60, each(12, 16), [500_000, 10_000], 1).watch((gauge, _) => {
    progress = gauge.progress([]) else return
    expect progress.done.middle() >= 0.98 * most
    most = max(most, progress.done.middle())
  })
}

test "small files among large ones aren't counted both as skims and as missed" {
  _ = mixed_sizes(160, 4, [80_000], 2).watch((gauge, truth) => {
    progress = gauge.progress([]) else return
    expect progress.done.middle() <= F64(truth.input_read) + 0.03 * progress.scope.bytes
  })
}

test "a converter that skims each file is learned from a watch that began late" {
  plan = Plan { ..plan_of(20, skimming(20, 200, 10_000, :each_first)), joined_ms: 50_000 }
  expect passes_learned(plan.watch((_, _) => {}), :ended) == 2
}

test "a quick pass that's over rules out a single pass at once" {
  _ = plan_of(40, skimming(40, 200, 10_000, :folder_first)).watch((gauge, _) => {
    if not (12.0 <= gauge.now <= 60.0) { return }
    expect forecast.forecast(gauge, gauge.progress([]), Knowledge { told: 1 }) is :pass_end(_, _)
  })
}

type Percent = Int where 0 <= it <= 90

// Joins a converter in its only pass, after which it looks at every header.
fn join_before_looks(
  files: Size,
  percent: Percent,
  reads_per_byte: Swelling,
  look_ms: SkimMs,
) -> Gauge {
  legs = List.filled_by(files, file => Leg { file, ms: 2000, to: recording, reads_per_byte })
    + List.filled_by(files, file => Leg { file, ms: look_ms, to: 4096 })
  Plan { ..plan_of(files, legs), joined_ms: 20 * files * percent }.watch((_, _) => {})
}

test "after an attach, looks at headers aren't an extra pass" (
  files: Files,
  percent: Percent,
  reads_per_byte: Swelling,
  look_ms: SkimMs,
) {
  watched = join_before_looks(3 * files, percent, reads_per_byte, look_ms)
  expect (passes_learned(watched, :ended) else 1) == 1
}

test "looks at headers don't hand a late watch over to a count that a pipe has doubled" {
  expect (passes_learned(join_before_looks(12, 58, 2, 425), :ended) else 1) == 1
}

test "whatever paces files are read at, what was shown as read stays so" (
  stretches: [(Files, SkimMs, ConvertMs)],
  workers: Workers,
) {
  var legs: List<Leg> = []
  for (quick, skim_ms, convert_ms) in stretches.first_items(3) {
    for _ in 0..quick {
      legs.push(Leg { file: legs.size, ms: skim_ms, to: recording })
    }

    legs.push(Leg { file: legs.size, ms: convert_ms, to: recording })
  }

  var most = 0.0, is_caught = false, has_missed_any = false, slow_file = -1
  _ = for_workers(workers, legs.size, legs).watch((gauge, truth) => {
    place = truth.places[0]
    if place.leg.ms < 4000 {
      if place.offset() > recording / 10 { is_caught = true }
    } else if replace(edit slow_file, place.leg.file) != place.leg.file {
      if not replace(edit is_caught, false) { has_missed_any = true }
    }

    progress = gauge.progress([]) else return
    expect progress.done.high >= most

    // Files that no sample caught are in a rough figure, but can't be told from other reading.
    is_all_caught = not has_missed_any and (is_caught or place.leg.file == slow_file)
    if progress.basis is :offsets or is_all_caught { most = max(most, progress.done.low) }
  })
}
