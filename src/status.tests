// These tests look in on watches with the real main, on a simulated machine.
import server/scenarios {
  CommandResult, HostProcess, power_loss, read_file, remove_file, run_command, set_disk_fault,
  start_command, wait, write_file,
}
import tasks
import ./main

// A tenth of a file is read each minute, for this many minutes.
fn trace_lines(minutes: Int) -> List<Text> {
  setup: Text = `{"converter":"conv","inputs":[{"name":"a.raw","size":1000000000}]}`
  [setup] + List.filled_by(minutes + 1, minute => {
    "\{\"at\":{60 * minute},\"open\":[\{\"fd\":3,\"file\":\"a.raw\",\"offset\":{100_000_000 * minute}}]}"
  })
}

fn with_tool(scene: fn()) {
  good = (trace_lines(9) + [`{"at":600,"end":"succeeded"}`]).join("\n")
  bad = (trace_lines(6) + [`{"at":420,"end":"failed"}`]).join("\n")
  cut = trace_lines(9).join("\n")
  files = [("good", good.bytes), ("bad", bad.bytes), ("cut", cut.bytes)]
  scenarios.run(main.main, autostart: false, settings: ["HOME=/home"], files: files, scene)
}

fn waitup(arguments: Str) -> CommandResult { run_command("--watches w {arguments}") }

// Returns a replay that has seen five minutes, and waits for more.
fn start_replay() -> HostProcess {
  watcher = start_command("--watches w replay -")
  watcher.type_text(trace_lines(5).join("\n") + "\n")
  wait(1s)
  watcher
}

fn headings() -> List<Text> {
  waitup("status").stdout.lines().filter(line => line.starts_with("Watch")).map(line => copy line)
}

const first_report = "conv has run for 1m\n  File    a.raw (1.0 GB)\n  Pass    unknown\n"
const halfway = "conv has run for 5m\n  File    a.raw, 50% of 1.0 GB\n"
const half_read = "  Read    [############............] 50% of 1 pass over 1 file (1.0 GB)\n"
const finished = "conv finished after 10m.\nRemembered: 1 pass over 1.0 GB in 10m.\n"
const last_seen = "conv was last seen running after 9m, and isn't being watched.\n"

test "replays print what they did, and leave a record of how each ended" with scenarios {
  with_tool(() => {
    expect waitup("status") == CommandResult { stdout: "No watches.\n" }
    expect waitup("replay good --every 1h --history h") == CommandResult {
      stdout: "{first_report}  Finish  unknown. There's no progress to measure yet.\n\n"
        + "{halfway}  Pass    1 of an unknown number\n{half_read}"
        + "  Finish  unknown without the number of passes. This pass ends in 1m 10s to 6m 20s. "
        + "Another pass at this pace would add 8m.\n\n{finished}",
    }

    reports = "{first_report}"
      + "  Finish  in 6m 30s to 13m, going only by earlier runs and the input's size\n\n"
      + "{halfway}  Pass    1 of 1, as in 1 earlier run\n{half_read}  Finish  in 1m 50s to 6m 20s\n\n"
    expect waitup("replay bad --every 1h --history h")
      == CommandResult { stdout: "{reports}conv failed after 7m.\n" }
    expect waitup("replay cut --every 1h --history h")
      == CommandResult { stdout: "{reports}conv is still running after 9m.\n" }

    records = [
      "Watch 1: a replay\n{finished}",
      "Watch 2: a replay\nconv failed after 7m.\n",
      "Watch 3: a replay\n{last_seen}",
    ]
    expect waitup("status") == CommandResult { stdout: records.join("\n") }
    for index, exit_code in [0, 1, 4] {
      for option in ["", " --follow"] {
        expect waitup("status {index + 1}{option}")
          == CommandResult { exit_code, stdout: records[index] }
      }
    }

    expect waitup("status 4")
      == CommandResult { exit_code: 2, stderr: "waitup: there's no watch 4\n" }
    expect waitup("status --follow").exit_code == 2
  })
}

test "a watch gives its latest report until its watcher dies or falls silent" with scenarios {
  with_tool(() => {
    watcher = start_replay()
    wait(55s)
    watched = waitup("status 1")
    expect watched.exit_code == 3 and watched.stdout.starts_with("Watch 1: a replay\n{halfway}")

    if each(true, false) { watcher.signal(:kill) } else { wait(5s) }
    expect waitup("status 1") == CommandResult {
      exit_code: 4,
      stdout: "Watch 1: a replay\n{last_seen.replace("9m", "5m")}",
    }
  })
}

test "a watch that's lost in a power cut isn't being watched" with scenarios {
  with_tool(() => {
    _ = start_replay()
    power_loss()
    if each(true, false) { write_file("w/1.watch/latest.json", "") }
    if each(true, false) { remove_file("w/1.watch/lock") }
    lost = waitup("status 1")
    expect lost.exit_code == 4 and lost.stdout.ends_with("and isn't being watched.\n")
  })
}

test "a success that couldn't be remembered says so in its record" with scenarios {
  with_tool(() => {
    write_file("h", "oops")
    expect waitup("replay good --history h").exit_code == 2
    result = waitup("status 1")
    expect result.exit_code == 0 and result.stdout.contains("This run couldn't be remembered: ")
  })
}

test "a damaged record hides no others, and its number isn't reused" with scenarios {
  with_tool(() => {
    for _ in 0..2 { _ = waitup("replay cut") }
    whole = read_file("w/2.watch/record.json") else panic("it was saved")
    damaged = each("", "oops", "\{}", whole[..40], whole.replace("540", "-1"))
    for file in ["2.watch/record.json", "watches.last"] { write_file("w/{file}", damaged) }
    _ = waitup("replay cut")

    result = waitup("status")
    expect result.exit_code == 0
    expect result.stdout.starts_with("Watch 1: a replay\n{last_seen}\nWatch 2: its record can't be")
    expect result.stdout.ends_with("\n\nWatch 3: a replay\n{last_seen}")
    expect waitup("status 2") is CommandResult { exit_code: 2, stdout: "", .. }
  })
}

test "the number of a record that's removed by hand isn't reused" with scenarios {
  with_tool(() => {
    _ = waitup("replay cut")
    remove_file("w/1.watch/record.json")
    _ = waitup("replay cut")
    expect headings() == ["Watch 2: a replay"]
  })
}

type Which = Int where 0 <= it <= 3

// What happens to one of the watches that are running, just after another begins.
type Event = nothing | finish(Which) | kill(Which) | finish_newest

test "records are kept of the running watches, and of the ten others that ended last" (
  events: [Event; 15],
) with scenarios {
  with_tool(() => {
    write_file("w/2.watch/notes.txt", "mine")

    // Each watch that's over has the turn in which it ended, or was last seen if it was lost.
    var running = List<(Int, HostProcess)>(), over = List<(Int, Int)>()
    for turn, event in events {
      running.push((turn + 1, start_replay()))
      which = match event {
        :nothing => continue
        :finish(index) | :kill(index) => index % running.size
        :finish_newest => running.size - 1
      }

      (number, watcher) = running.remove(which)
      if event is :kill(_) { watcher.signal(:kill) } else { finish_replay(watcher) }
      over.push((if event is :kill(_) { 2 * number } else { 2 * (turn + 1) + 1 }, number))
      wait(1s)

      numbers = running.map(pair => pair.0) + over.sorted().last_items(10).map(pair => pair.1)
      expect headings() == numbers.sorted().map(kept => "Watch {kept}: a replay")
    }

    for (number, watcher) in running {
      watcher.signal(:kill)
      over.push((2 * number, number))
    }

    over.sort()
    expect headings()
      == over[5..].map(pair => pair.1).sorted().map(kept => "Watch {kept}: a replay")
    expect waitup("status {over[4].1}").exit_code == 2

    _ = waitup("replay bad")
    expect headings().last() == "Watch 16: a replay"
    for (_, number) in over[..5] { expect read_file("w/{number}.watch/record.json") is none }
    expect read_file("w/2.watch/notes.txt") == "mine"
  })
}

fn finish_replay(watcher: HostProcess) {
  watcher.type_text("\{\"at\":600,\"end\":\"succeeded\"}\n")
  watcher.close_input()
  expect watcher.wait_for_exit(1s) == 0
}

test "an overnight watch keeps its record, though ten short ones began during it" with scenarios {
  with_tool(() => {
    overnight = start_replay()
    for _ in 0..10 { _ = waitup("replay bad") }
    wait(8h)
    finish_replay(overnight)
    expect waitup("status 1")
      == CommandResult { stdout: "Watch 1: a replay\nconv finished after 10m.\n" }
  })
}

test "a damaged record is among the ten until ten others have ended since" with scenarios {
  with_tool(() => {
    _ = waitup("replay bad")
    write_file("w/1.watch/record.json", "oops")
    wait(1s)
    for _ in 0..9 { _ = waitup("replay bad") }
    expect headings()[0].starts_with("Watch 1: its record can't be read")
    _ = waitup("replay bad")
    expect headings()[0] == "Watch 2: a replay"
  })
}

test "a replay that can't keep a record warns, and goes on" with scenarios {
  with_tool(() => {
    result = run_command("replay good --watches {each("cut", "cut/w")}")
    expect result.exit_code == 0 and result.stdout == run_command("replay good").stdout
    expect result.stderr.starts_with("waitup: going on without a record")
  })
}

test "whatever fails, watches that start together get a record each, with a true outcome"
    with scenarios {
  set_time_limit(120s)
  with_tool(() => {
    traces: List<Text> = ["good", "bad", "cut"]
    results = simulate(() => tasks.map(traces, file => waitup("replay {file}")))
    power_loss()

    listing = waitup("status").stdout
    expect not listing.contains("can't be read") and not listing.contains("has run for")
    for index, words in ["conv finished", "conv failed", "last seen running after 9m"] {
      is_recorded = results[index].exit_code == 0 and results[index].stderr.is_empty()
      expect if is_recorded { listing.contains(words) } else { true }
    }

    expect listing.count("conv finished") <= 1 and listing.count("conv failed") <= 1
  })
}

// Makes /proc show a converter as process 42.
fn show_converter(started: Int = 0, state: Str = "S", boot_id: Str = "first") {
  write_file("/proc/sys/kernel/random/boot_id", "{boot_id}\n")
  write_file("/proc/42/stat", "42 (conv) {state} 1 42 42 0 -1 0 0 0 0 0 2 4 0 0 20 0 1 0 {started}")
  write_file("/proc/42/cmdline", "conv")
  write_file("/proc/42/fd/0", "")
}

fn with_converter(scene: fn()) {
  with_tool(() => {
    write_file("/data/a.raw", "ping")
    wait(1m)
    show_converter()
    scene()
  })
}

fn start_attach() -> HostProcess {
  watcher = start_command("--watches w attach /data 42")
  wait(1s)
  watcher
}

const heading = "Watch 1: /data, process 42, begun 1 Mar 09:01\n"
const attach_again = "To watch it again: waitup attach --watches /here/w /data 42\n"

test "a live watch's record has its latest report, and then its closing lines" with scenarios {
  with_converter(() => {
    watcher = start_attach()
    expect waitup("status 1") == CommandResult {
      exit_code: 3,
      stdout: "{heading}conv has run for 1m\n  Finish  unknown. There's no progress to measure yet.\n",
    }

    wait(20.5s)
    expect waitup("status 1").stdout.starts_with("{heading}conv has run for 1m 21s\n  File    ")

    wait(2m)
    show_converter(state: "Z")
    expect watcher.wait_for_exit(1s) == 0
    closing = "conv ended after 3m 21s. Whether it succeeded can't be seen from here.\n"
      + "Not remembered: a whole run wasn't seen.\n"
    expect watcher.stdout().ends_with("\n\n{closing}")
    expect waitup("status 1")
      == CommandResult { exit_code: 4, stdout: "{heading}{closing}It ended on 1 Mar 09:03.\n" }
  })
}

test "however a watch is lost, I'm told how to attach again only while that process runs"
    with scenarios {
  with_converter(() => {
    watcher = start_attach()
    wait(11m)
    match each(0..5) {
      0 => watcher.signal(:int)
      1 => watcher.signal(:hup)
      2 => watcher.signal(:kill)
      3 => watcher.signal(:stop)
      else => power_loss()
    }

    wait(1m)
    show_converter()
    lost = waitup("status 1")
    expect lost.exit_code == 4 and lost.stdout.starts_with("{heading}conv was last seen running")
    expect lost.stdout.ends_with("m, and isn't being watched.\n{attach_again}")
    expect lost.stdout.contains("after 11m") or lost.stdout.contains("after 12m")

    match each(0..3) {
      0 => show_converter(state: "Z")
      1 => show_converter(started: 7000)
      else => show_converter(boot_id: "second")
    }

    expect waitup("status 1")
      == CommandResult { exit_code: 4, stdout: lost.stdout.trim_suffix(attach_again) }
  })
}

test "the command to watch it again keeps the converter's name" with scenarios {
  with_converter(() => {
    watcher = start_command("--watches w attach --name twopass /data 42")
    wait(5s)
    watcher.signal(:int)
    wait(1s)
    for output in [watcher.stdout(), waitup("status 1").stdout] {
      expect output.lines().last()?.contains(" --name twopass ") == true
    }
  })
}

test "a watch goes on through a spell when its record can't be written" with scenarios {
  with_converter(() => {
    watcher = start_attach()
    set_disk_fault(:full)
    wait(2m)
    set_disk_fault(:ok)
    wait(2s)
    expect waitup("status 1").exit_code == 3
    expect watcher.stderr().count("record can't be updated") == 1
  })
}

const already_watched = "waitup: watch 1 is already watching process 42\n"

test "a converter that's being watched can't be attached to, and no trace is replaced"
    with scenarios {
  with_converter(() => {
    _ = start_attach()
    write_file("trace", "kept")
    expect waitup("attach /data 42 --record trace")
      == CommandResult { exit_code: 2, stderr: already_watched }
    expect read_file("trace") == "kept" and headings().size == 1
  })
}

test "a converter whose watch is lost can be attached to, as can a later process with its pid"
    with scenarios {
  with_converter(() => {
    first = start_attach()
    match each(0..4) {
      0 => first.signal(:int)
      1 => first.signal(:kill)
      2 => {
        first.signal(:stop)
        wait(1m)
      }
      else => {
        first.signal(:stop)
        show_converter(started: 6000)
      }
    }

    wait(1s)
    _ = start_attach()
    expect waitup("status 2").exit_code == 3
  })
}

test "of several that attach together, one watches" with scenarios {
  with_converter(() => {
    watchers = List.filled_by(3, _ => start_command("--watches w attach /data 42"))
    wait(5s)
    expect watchers.count(watcher => watcher.stderr() == already_watched) == 2
    expect watchers.count(watcher => watcher.exit_code() is none) == 1
  })
}

fn start_following(options: Str = "") -> HostProcess {
  start_command("--watches w status 1 --follow{options}")
}

test "followers show what a foreground watch does, and then the record" with scenarios {
  with_converter(() => {
    watcher = start_command("--watches w attach /data 42 --every 7s")
    wait(1s)
    (often, seldom, quitter) =
      (start_following(" --every 7s"), start_following(), start_following())
    wait(20s)
    quitter.signal(each(:int, :kill, :stop))
    wait(70s)
    show_converter(state: "Z")
    for follower in [often, seldom] { expect follower.wait_for_exit(1s) == 4 }

    reports = watcher.stdout().cut_text("conv ended").0
    expect reports.count("has run for") == 13
    expect often.stdout() == reports + waitup("status 1").stdout
    expect seldom.stdout().count("has run for") == 2
  })
}

test "a follower ends when the watcher dies or falls silent" with scenarios {
  with_converter(() => {
    watcher = start_attach()
    follower = start_following()
    wait(5s)
    if each(true, false) {
      watcher.signal(:kill)
    } else {
      watcher.signal(:stop)
      expect follower.wait_for_exit(58s) is none
    }

    expect follower.wait_for_exit(3s) == 4
    expect follower.stdout().ends_with("isn't being watched.\n{attach_again}")
  })
}

test "a follower gets the end of a watch that ten others have overtaken" with scenarios {
  with_tool(() => {
    watcher = start_replay()
    follower = start_following()
    wait(1s)
    follower.signal(:stop)
    finish_replay(watcher)
    for _ in 0..11 { _ = waitup("replay bad") }
    expect waitup("status 1").exit_code == 2

    follower.signal(:cont)
    expect follower.wait_for_exit(1s) == 0
    expect follower.stdout().ends_with("\n\nWatch 1: a replay\nconv finished after 10m.\n")
  })
}

test "however a look is timed, a watch that's ending isn't taken for a lost one" with scenarios {
  with_tool(() => {
    watcher = start_replay()
    watcher.type_text("\{\"at\":600,\"end\":\"failed\"}\n")
    wait(1s)
    result = simulate(only: [:slow], () => {
      watcher.close_input()
      waitup("status 1 --follow")
    })

    expect result.exit_code == 1
  })
}

test "only a running background watch can be stopped" with scenarios {
  with_converter(() => {
    watcher = start_attach()
    _ = start_replay()
    _ = waitup("replay cut")
    for number in 1..=4 {
      expect waitup("stop {number}") is CommandResult { exit_code: 2, stdout: "", .. }
    }

    expect watcher.wait_for_exit(5s) is none and waitup("status 2").exit_code == 3
  })
}

test "stopping a watch that never answers gives up once it's silent" with scenarios {
  with_converter(() => {
    start_attach().signal(:stop)
    for file in ["w/1.watch/record.json", "w/1.watch/latest.json"] {
      saved = read_file(file) else continue
      write_file(file, saved.replace(`"is_background":false`, `"is_background":true`))
    }

    stopper = start_command("--watches w stop 1")
    expect stopper.wait_for_exit(55s) is none and stopper.wait_for_exit(10s) == 2
    expect stopper.stderr().contains("has fallen silent")
  })
}

test "a brief listing has one line for each record, however it stands" with scenarios {
  with_converter(() => {
    watcher = start_attach()
    wait(2.6s)
    watcher.signal(:stop)  // So that its report stays as it is.
    _ = start_replay()
    for end in ["succeeded", "ended", "failed"] {
      lines = [trace_lines(0)[0], `{"at":0}`, "\{\"at\":5,\"end\":\"{end}\"}"]
      _ = run_command("--watches w replay - --history h", input: lines.join("\n"))
    }

    write_file("w/5.watch/record.json", "oops\n")
    start_replay().signal(:kill)
    result = waitup("status --brief")
    expect result.exit_code == 0
    [first, second, third, fourth, damaged, sixth] =
      result.stdout.lines() else panic("there are six")
    expect first == "1: conv after 1m 03s: no progress to measure yet (offsets reveal nothing)"
    expect second
      == "2: conv after 5m: 50% read, finish unknown, this pass ends in 1m 10s to 6m 20s"
    expect third == "3: conv finished after 5s."
    expect fourth == "4: conv ended after 5s. Whether it succeeded can't be seen from here."
    expect damaged.starts_with("5: its record can't be read: ")
    expect sixth == "6: conv was last seen running after 5m, and isn't being watched."

    for number in 1..=7 {
      (full, short) = (waitup("status {number}"), waitup("status {number} --brief"))
      expect short.exit_code == full.exit_code and short.stderr == full.stderr
      expect short.stdout
        == if number is 5 | 7 { "" } else { "{result.stdout.lines()[number - 1]}\n" }
    }
  })
}

test "each follower chooses its form, however the watch was started" with scenarios {
  with_converter(() => {
    is_brief = each(true, false)
    watcher = start_command(
      "--watches w attach /data 42 --every 7s{if is_brief { " --brief" } else { "" }}"
    )
    wait(1s)
    (full, short) = (start_following(" --every 7s"), start_following(" --every 7s --brief"))
    wait(15s)
    show_converter(state: "Z")
    for follower in [full, short] { expect follower.wait_for_exit(1s) == 4 }

    reports = ["1m 03s", "1m 10s"].map(age => {
      "conv after {age}: no progress to measure yet (offsets reveal nothing)\n"
    })

    expect short.stdout() == reports.join("") + waitup("status 1 --brief").stdout
    expect full.stdout().count("has run for") == 2
    alike = if is_brief {
      short.stdout().cut_text("1: ").0
    } else {
      full.stdout().cut_text("Watch 1").0
    }

    expect watcher.stdout().cut_text("conv ended").0 == alike
  })
}

test "a follower's terminal has one brief line that's redrawn, and then the record's"
    with scenarios {
  with_converter(() => {
    watcher = start_attach()
    follower = start_command("--watches w status 1 --follow --brief", has_terminal: true)
    wait(3.6s)
    watcher.signal(:kill)
    expect follower.wait_for_exit(1s) == 4
    report = "no progress to measure yet (offsets reveal nothing)\n"
    expect follower.stdout()
      == "conv after 1m 03s: {report}\r\u{1b}[1A\u{1b}[Jconv after 1m 04s: {report}"
        + "1: conv was last seen running after 1m 04s, and isn't being watched.\n"
  })
}

// What a watch's record held before there were brief reports.
const old_sight = `"sight":{"converter":"conv","at":50,"age":50,"report":{`
  + `"title":"conv has run for 49s","rows":[{"label":"File","text":"b.raw, 63% of 60.0 MB"},`
  + `{"label":"Pass","text":"1 of 2, as you gave"},{"label":"Read",`
  + `"text":"[#########...............] 40% of 2 passes over 2 files (120.0 MB)"},`
  + `{"label":"Finish","text":"in 59s to 1m 30s"}],"topic":"finish"}}`

test "a watch that an older waitup is still keeping has a brief line" with scenarios {
  with_tool(() => {
    _ = start_replay()
    write_file("w/1.watch/latest.json", "\{\"written\":\"{Clock.now()}\",{old_sight}}")
    expect waitup("status 1 --brief") == CommandResult {
      exit_code: 3,
      stdout: "1: conv after 49s: 40% read, done in 59s to 1m 30s\n",
    }
  })
}
