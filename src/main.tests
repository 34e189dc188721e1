// These tests run the real main on a simulated machine.
import file_details
import server/scenarios {
  CommandResult, check_all_or_nothing, check_concurrent, main_host, power_loss, read_file,
  remove_file, run_command, write_file,
}
import tasks
import ./made_up { Converter }
import ./samples { Ending, Input }
import ./traces { Trace, gigabyte, megabyte, trace_of }

const two_passes = Converter { files: 2, seconds_per_file: [10, 10] }

fn with_tool(scene: fn()) {
  good = trace_of(two_passes)
  scenarios.run(main, autostart: false, files: [("good", good.bytes)], scene)
}

test "a replay reports at the interval, and says how the run ended" with scenarios {
  with_tool(() => {
    output = run_command("replay good --passes 2 --every 10s").stdout
    expect output.lines().filter(line => line.starts_with("sonarconv")) == [
      "sonarconv has run for 3s",
      "sonarconv has run for 13s",
      "sonarconv has run for 23s",
      "sonarconv has run for 33s",
      "sonarconv finished after 40s.",
    ]

    expect output.contains("  File    1.raw, 35% of 1.0 MB\n  Pass    2 of 2, as you gave\n")
  })
}

const setup_line = `{"converter": "c", "inputs": [{"name": "a", "size": 9}]}`

fn refusal(lines: [Str]) -> Text {
  result = run_command("replay -", input: lines.join("\n"))
  expect result.exit_code == 2
  result.stderr.trim_prefix("waitup: ").trim()
}

test "a trace may have comments, and may stop before the run does" with scenarios {
  with_tool(() => {
    expect run_command("replay -", input: ["# hello", setup_line, "", `{"at": 2}`].join("\n"))
      == CommandResult { stdout: "c is still running after 2s.\n" }
  })
}

test "a faulty trace is refused, with its line" with scenarios {
  with_tool(() => {
    end = `{"at": 1, "end": "failed"}`
    expect refusal([setup_line]) == "the trace has no samples"
    expect refusal([setup_line, end]) == "line 2: the run ends before any sample"
    expect refusal([setup_line, `{"at": 2}`, end]) == "line 3: time goes backward"
    expect refusal([setup_line, `{"at": 0}`, end, end]) == "line 4: the run has already ended"
    expect refusal([setup_line, `{"at": 0, "open": [{"fd": 3, "file": "b", "offset": 0}]}`])
      == "line 2: b isn't an input"
    expect refusal([setup_line, each(`{"at": -1}`, `{"at": 0, "opne": []}`, "at 0")])
      .starts_with("line 2: ")
  })
}

test "a completed run teaches the next one, for that converter only" with scenarios {
  with_tool(() => {
    first = run_command("replay good --history h").stdout
    expect first.contains("1 of an unknown number")
    expect first.ends_with("Remembered: 2 passes over 2.0 MB in 40s.\n")
    expect run_command("replay good --history h").stdout.contains("1 of 2, as in 1 earlier run")

    other = trace_of(two_passes, name: "other")
    expect not run_command("replay - --history h", input: other).stdout.contains("earlier run")
  })
}

test "a run that failed or wasn't watched to its end isn't remembered" with scenarios {
  with_tool(() => {
    input = trace_of(two_passes, each(:failed, :still_running))
    expect run_command("replay - --history h", input: input).exit_code == 0
    expect run_command("history --history h").stdout == "No completed runs are remembered yet.\n"
  })
}

test "the last five runs are kept" with scenarios {
  with_tool(() => {
    _ = run_command("replay - --history h", input: trace_of(Converter { files: 1 }))
    for _ in 0..5 { _ = run_command("replay good --history h") }
    expect run_command("history --history h").stdout
      == "sonarconv\n" + "  2 passes over 2.0 MB in 40s\n".repeat(5)
  })
}

test "a damaged history is reported and left alone, and the watch goes on" with scenarios {
  with_tool(() => {
    write_file("h", "oops")
    result = run_command("replay good --history h")
    expect result.exit_code == 2 and result.stdout.ends_with("finished after 40s.\n")
    expect result.stderr.contains("going on without")
      and result.stderr.contains("couldn't be remembered")
    expect read_file("h") == "oops"
  })
}

test "a history in a missing folder is refused before anything is watched" with scenarios {
  with_tool(() => {
    result = run_command("replay good --history nope/h.json")
    expect result.exit_code == 2 and result.stderr.contains("nope/h.json")
    expect result.stdout.is_empty()
  })
}

test "wherever a history is said to be, the run is saved there or is never begun" with scenarios {
  with_tool(() => {
    write_file("kept/other", "")
    main_host().edit_disk(disk => {
      with Fs, Disk, FileInfo, FileControl = edit disk {
        file_details.make_symlink("nope/h", "astray")
        file_details.make_symlink("kept", "alias")
      }
    })

    place = each("", "./", "kept/", "alias/", "nope/", "kept/nope/", "nope/../", "good/", "astray/")
    file = place + each("h", "h/", "astray")
    result = run_command("replay good --history {file}")
    if ["h", "./h", "kept/h", "alias/h", "kept/astray", "alias/astray"].has(file) {
      expect result.exit_code == 0 and result.stdout.contains("Remembered")
    } else {
      expect result.exit_code == 2 and result.stdout.is_empty() and result.stderr.contains(file)
    }
  })
}

test "two watchers that finish together are both remembered" with scenarios {
  with_tool(() => {
    write_file("other", trace_of(two_passes, name: "other"))
    check_concurrent("replay good --history h", "replay other --history h")
  })
}

test "whatever fails, the history is the old one or the new one" with scenarios {
  with_tool(() => {
    _ = run_command("replay good --history h")
    check_all_or_nothing("replay good --history h", reads: ["history --history h"])
  })
}

test "no run that was said to be remembered is lost when watchers race and crash" with scenarios {
  with_tool(() => {
    names = ["earlier", "a", "b", "c"]
    for name in names {
      write_file(name, trace_of(Converter { files: 1, seconds_per_file: [8] }, name: name))
    }

    _ = run_command("replay earlier --history h")
    results = simulate(() => {
      tasks.map(names[1..], name => run_command("replay {name} --history h"))
    })

    power_loss()
    listing = run_command("history --history h").stdout
    expect listing.lines().has("earlier")
    for index, result in results {
      if result.stdout.contains("Remembered") { expect listing.lines().has(names[index + 1]) }
    }
  })
}

// Reads each of these files from end to end. "a" is the first input.
fn whole_files(letters: Str) -> List<(Int, Int)> {
  letters.bytes.flat_map(letter => {
    offsets_in(letter, List.filled_by(11, tenth => tenth * 100 * megabyte))
  })
}

fn offsets_in(letter: u8, offsets: [Int]) -> List<(Int, Int)> {
  offsets.map(offset => (Int(letter - 'a'), offset))
}

// Replays these offsets in files of 1 GB, and then a stall. Returns the rows of the last report.
fn stalled_rows(files: Size, passes: Int, offsets: [(Int, Int)]) -> List<Text> {
  var made = Trace.over(files, gigabyte)
  for at in [0.0, 3.0] { made.see(at) }
  for index, (file, offset) in offsets { made.see(F64(304 + 4 * index) / 100.0, file, offset) }

  (file, offset) = offsets[offsets.size - 1]
  for at in [6.0, 7.0, 12.9, 70.0] { made.see(at, file, offset) }
  input = made.ending(71.0, :still_running)
  result = run_command("replay - --passes {passes} --every 1h", input: input)

  opening = """
    conv has run for 3s
      File    none seen yet
      Pass    unknown
      Finish  unknown. There's no progress to measure yet.
      Note    Offsets reveal nothing: it hasn't been seen with a file of the input folder open.

    conv has run for 1m 10s

    """
  closing = "\n\nconv is still running after 1m 11s.\n"
  expect result.exit_code == 0
  expect result.stdout.starts_with(opening) and result.stdout.ends_with(closing)
  result.stdout.trim_prefix(opening).trim_suffix(closing).lines().map(line => copy line)
}

const stalled_row = "  Finish  unknown. It has made no visible progress for 1m 04s."

test "a file that's read after a look at its index is shown where it is" with scenarios {
  with_tool(() => {
    last = offsets_in('f', [999_950_000, 5_000_000, 15_000_000, 25_000_000, 35_000_000])
    expect stalled_rows(6, 1, whole_files("abcde") + last) == [
      "  File    f.raw, 3% of 1.0 GB",
      "  Pass    1 of 1, as you gave",
      "  Read    [###################.....] 83% of 1 pass over 6 files (6.0 GB)",
      stalled_row,
    ]
  })
}

test "the next file that's opened belongs to the pass that's under way" with scenarios {
  with_tool(() => {
    last = offsets_in('c', [5_000_000, 10_000_000, 15_000_000])
    expect stalled_rows(4, 2, whole_files("abcdab") + last) == [
      "  File    c.raw, 1% of 1.0 GB",
      "  Pass    2 of 2, as you gave",
      "  Read    [##################......] 75% of 2 passes over 4 files (4.0 GB)",
      stalled_row,
    ]
  })
}

const later_passes_row = "  Note    Later passes are assumed to be as fast as this one."

test "the first move back of a pass is in doubt" with scenarios {
  with_tool(() => {
    last = offsets_in('a', [0, 4096, 0, 4096, 0, 4096, 0, 4096, 8192])
    expect stalled_rows(4, 2, whole_files("abcd") + last) == [
      "  File    a.raw, 100% of 1.0 GB (it has gone back: a hop, or a new pass?)",
      "  Pass    1 of 2, as you gave",
      "  Read    [############............] 50% of 2 passes over 4 files (4.0 GB)",
      stalled_row,
      later_passes_row,
    ]
  })
}

test "after one file's retry, the next new file is still in pass 1" with scenarios {
  with_tool(() => {
    expect stalled_rows(6, 2, whole_files("abccd") + whole_files("e")[..6]) == [
      "  File    e.raw, 50% of 1.0 GB",
      "  Pass    1 of 2, as you gave",
      "  Read    [##########..............] 45% of 2 passes over 6 files (6.0 GB)",
      stalled_row,
      later_passes_row,
    ]
  })
}

test "a count that's doubled by a pipe is no second pass" with scenarios {
  with_tool(() => {
    var made = Trace.over(2, gigabyte)
    for step in 0..28 {
      offset = gigabyte * (step % 14 + 1) / 14
      made.see(F64(step) / 10.0, step / 14, offset, read: 2 * gigabyte * (step + 1) / 14)
    }

    input = made.ending(2.8, :succeeded)
    expect run_command("replay - --history h", input: input) == CommandResult {
      stdout: "conv finished after 2s.\nRemembered: 1 pass over 2.0 GB in 2s.\n",
    }
  })
}

const unseen_line =
  "It wasn't seen reading the input. If it went into the background, attach to it there."

test "a run that succeeds before it opens an input may have gone into the background"
    with scenarios {
  with_tool(() => {
    var made = Trace.over(1, gigabyte)
    made.see(0.0)
    input = made.ending(0.25, :succeeded)
    expect run_command("replay - --history h.json", input: input) == CommandResult {
      stdout: "conv finished after 0s.\n{unseen_line}\nNot remembered: a whole run wasn't seen.\n",
    }
  })
}

test "going into the background is suggested just after a success with no input seen open" (
  offsets: [Size?],
  bytes_read: Size?,
  ending: Ending,
) with scenarios {
  with_tool(() => {
    var made = Trace.over(2, megabyte)
    made.see(0.0, read: 0)
    for index, offset in offsets {
      made.see(F64(20 * (index + 1)), offset.map(_ => 0), offset else 0, bytes_read)
    }

    result = run_command("replay -", input: made.ending(F64(20 * (offsets.size + 1)), ending))
    expect result.exit_code == 0
    expect result.stdout.ends_with("{unseen_line}\n")
      == (ending is :succeeded and offsets.all(offset => offset is none))
  })
}

// Joins a converter that has read 10.8 GB, as it nears the end of the first of five .raw files.
fn joined_late(others: [Input]) -> Text {
  var made = Trace.over(5, gigabyte)
  made.setup.joined_after = 10_800.0
  for step in 0..210 {
    done = (800 + 20 * step) * megabyte
    made.see(F64(20 * step), done / gigabyte, done % gigabyte, read: 10 * gigabyte + done)
  }

  made.setup.inputs = others + made.setup.inputs
  made.ending(4200.0, :ended)
}

fn after_all_files() -> Text {
  joined_late(List.filled_by(10, file => Input { name: "a{file}.all", size: gigabyte }))
}

test "one pass is believed of a converter that may have read other kinds first" with scenarios {
  with_tool(() => {
    output = run_command("replay - --passes 1 --every 10m", input: after_all_files()).stdout
    expect output.lines().filter(line => line.starts_with("  Pass"))[1..]
      == ["  Pass    about 1 of 1, as you gave"; 7]
  })
}

test "a number of passes that's in doubt is said to be, and isn't remembered" with scenarios {
  with_tool(() => {
    doubted = run_command("replay - --every 1h --history h", input: after_all_files()).stdout
    expect doubted.contains("Note    The number of passes is in doubt")
    expect doubted.contains("Not remembered: the number of passes is in doubt")

    input = joined_late([Input { name: "cruise.txt", size: 2000 }])
    plain = run_command("replay - --name thrice --every 1h --history h", input: input).stdout
    expect not plain.contains("doubt")
    expect run_command("history --history h").stdout
      == "thrice\n  about 3 passes over 5.0 GB in 4h 10m\n"
  })
}

test "bytes that two workers read side by side count once" with scenarios {
  with_tool(() => {
    var made = Trace.over(2, gigabyte)
    for step in 0..50 {
      offset = step % 25 * 40 * megabyte
      made.see(F64(10 * step), step / 25, offset, read: step * 80 * megabyte, workers: 2)
    }

    input = made.ending(500.0, :succeeded)
    expect run_command("replay - --passes 1 --every 3m --history h", input: input).stdout == """
      conv has run for 10s
        File    a.raw (1.0 GB)
        Pass    unknown
        Finish  unknown. There's no progress to measure yet.

      conv has run for 40s
        File    a.raw, 16% of 1.0 GB
        Pass    1 of 1, as you gave
        Read    [#.......................] 8% of 1 pass over 2 files (2.0 GB)
        Finish  in 5m 30s to 11m

      conv has run for 3m 40s
        File    a.raw, 88% of 1.0 GB
        Pass    1 of 1, as you gave
        Read    [##########..............] 44% of 1 pass over 2 files (2.0 GB)
        Finish  in 3m 30s to 5m 40s

      conv has run for 6m 40s
        File    b.raw, 60% of 1.0 GB
        Pass    1 of 1, as you gave
        Read    [###################.....] 80% of 1 pass over 2 files (2.0 GB)
        Finish  in 1m to 2m

      conv finished after 8m 20s.
      Remembered: 1 pass over 2.0 GB in 8m 20s.

      """
  })
}

// Reads two files of 60 MB twice at 2 MB a second, until it ends in this way.
fn steady_trace(seconds: Int, ending: Ending) -> Text {
  quarters =
    List.filled_by(16, index => index) + List.filled_by(seconds - 4, index => 16 + 4 * index)
  var made = Trace.over(2, 60 * megabyte)
  for quarter in quarters {
    made.see(F64(quarter) / 4.0, quarter / 120 % 2, quarter % 120 * megabyte / 2)
  }

  made.ending(F64(seconds), ending)
}

fn replay_briefly(options: Str, input: Str) -> CommandResult {
  run_command("replay - --brief {options} --history h.json --watches w", input: input)
}

test "brief reports take a line each, and so do the records that they leave" with scenarios {
  with_tool(() => {
    first = "conv after 3s: 2% read, done in 1m 30s to 2m 30s\n"
    later = "conv after 43s: 35% read, done in 1m to 1m 40s\n"
    expect replay_briefly("--passes 2 --every 38s", steady_trace(120, :succeeded))
      == CommandResult {
        stdout: "{first}conv after 41s: 34% read, done in 1m to 1m 40s\n"
          + "conv after 1m 19s: 65% read, done in 34s to 47s\n"
          + "conv after 1m 57s: 97% read, done within 4s\n"
          + "conv finished after 2m.\nRemembered: 2 passes over 120.0 MB in 2m.\n",
      }

    expect replay_briefly("--every 40s", steady_trace(80, :failed))
      == CommandResult { stdout: "{first}{later}conv failed after 1m 20s.\n" }
    expect replay_briefly("--every 20s", steady_trace(50, :still_running)) == CommandResult {
      stdout: "{first}conv after 23s: 19% read, done in 1m 10s to 2m\n"
        + "{later}conv is still running after 50s.\n",
    }

    failed = "2: conv failed after 1m 20s.\n"
    lost = "3: conv was last seen running after 50s, and isn't being watched.\n"
    expect run_command("status --brief --watches w")
      == CommandResult { stdout: "1: conv finished after 2m.\n{failed}{lost}" }
    expect run_command("status 2 --brief --watches w")
      == CommandResult { exit_code: 1, stdout: failed }
    expect run_command("status 3 --follow --brief --watches w")
      == CommandResult { exit_code: 4, stdout: lost }
    expect run_command("status 1 --watches w") == CommandResult {
      stdout: "Watch 1: a replay\nconv finished after 2m.\nRemembered: 2 passes over 120.0 MB in 2m.\n",
    }

    expect run_command("status --brief --watches none") == CommandResult { stdout: "No watches.\n" }
  })
}

test "commands that give no reports refuse --brief" with scenarios {
  with_tool(() => {
    result = run_command("{each("history --history h", "stop 1 --watches w")} --brief")
    expect result.exit_code == 2 and result.stderr.contains("--brief is for")
  })
}

type Files = Int where 1 <= it <= 3
type FileSeconds = Int where 1 <= it <= 30
type Paces = List<FileSeconds> where 1 <= it.size <= 3

// Replays with this history and no records. Also returns the history and the record that it leaves,
// apart from the time when that was written.
fn replay_afresh(options: Str, input: Str, history: Str) -> (CommandResult, (Text?, Text)) {
  write_file("h", history)
  for file in ["w/watches.last", "w/1.watch/record.json"] { remove_file(file) }
  result = run_command("replay - --history h --watches w {options}", input: input)
  saved = read_file("w/1.watch/record.json") else panic("it was saved")
  (result, (read_file("h"), saved.cut_text(`"sight":`).1 else panic("it's a record")))
}

test "--brief changes the form of each report, and nothing else" (
  files: Files,
  paces: Paces,
  shows_offsets: Bool,
  ending: Ending,
  every_seconds: FileSeconds,
  has_damaged_history: Bool,
) with scenarios {
  with_tool(() => {
    seconds_per_file = paces.map(pace => Size(pace))
    input = trace_of(Converter { files, seconds_per_file, shows_offsets }, ending)
    history = if has_damaged_history { "oops" } else { "\{}" }
    (full, full_kept) = replay_afresh("--every {every_seconds}s", input, history)
    (short, short_kept) = replay_afresh("--every {every_seconds}s --brief", input, history)
    expect short_kept == full_kept
    expect short.exit_code == full.exit_code and short.stderr == full.stderr

    // There's a line for each report, at the same age, and the closing lines are the same.
    titles = full.stdout.lines().filter(line => not line.is_empty() and not line.starts_with(" "))
    expect short.stdout.lines().size == titles.size
    for index, line in short.stdout.lines() {
      if titles[index].strip_prefix("sonarconv has run for ") is some(age) {
        expect line.starts_with("sonarconv after {age}: ")
      } else {
        expect line == titles[index]
      }
    }
  })
}

test "a converter that retries one record is called stalled" with scenarios {
  with_tool(() => {
    var made = Trace.over(4, 20 * megabyte)
    for index in 0..385 {
      (steps, retries) = (min(index, 25), max(index - 25, 0))
      offset = steps % 10 * 2 * megabyte + retries % 3 * 4096
      made.see(F64(index) / 2.0, steps / 10, offset, read: steps * 2 * megabyte + retries * 4096)
    }

    input = made.ending(192.5, :still_running)
    output = run_command("replay - --brief --every 20s --passes 1", input: input).stdout
    expect output.lines()[4..] == [
      "conv after 1m 14s: 62% read, finish unknown, no progress for 1m",
      "conv after 1m 34s: 62% read, finish unknown, no progress for 1m 20s",
      "conv after 1m 54s: 62% read, finish unknown, no progress for 1m 40s",
      "conv after 2m 14s: 62% read, finish unknown, no progress for 2m",
      "conv after 2m 34s: 62% read, finish unknown, no progress for 2m 20s",
      "conv after 2m 54s: 62% read, finish unknown, no progress for 2m 40s",
      "conv is still running after 3m 12s.",
    ]
  })
}

// The seconds in words such as "1m 50s".
fn seconds_in(words: Str) -> Int {
  words.words().list().sum(word => {
    count = word[..word.size - 1].to_int() else panic("it's a length of time")
    count * (if word.ends_with("h") { 3600 } else if word.ends_with("m") { 60 } else { 1 })
  })
}

// Expects each brief report to have a finishing range that holds the end.
fn expect_all_hold(output: Str, length: Int) {
  reports = output.lines().filter(line => line.starts_with("conv after "))
  expect reports.size >= length / 10
  for line in reports {
    left = length - seconds_in(line.trim_prefix("conv after ").cut(':').0)
    range = line.replace("done within", "done in 0s to").cut_text("done in ").1 else ""
    expect range.cut(',').0.cut_text(" to ") is (shortest, some(longest))
      and seconds_in(shortest) <= left <= seconds_in(longest)
  }
}

const learning = "replay - --brief --every 10s --history h"

// Loads each of four files in 3 seconds, and then computes for 40.
fn loads_and_computes() -> Text {
  var made = Trace.over(4, 30 * megabyte)
  for index in 0..344 {
    (file, offset) = (index / 86, min(index % 86, 6) * 5 * megabyte)
    open: Int? = if index % 86 < 6 { file } else { none }
    made.see(F64(index) / 2.0, open, offset, read: file * 30 * megabyte + offset)
  }

  made.ending(172.0, :succeeded)
}

test "a repeat of a run that loads and then computes has its end in range" with scenarios {
  with_tool(() => {
    expect run_command(learning, input: loads_and_computes()).stdout
      .ends_with("Remembered: 1 pass over 120.0 MB in 2m 52s.\n")
    expect_all_hold(run_command(learning, input: loads_and_computes()).stdout, 172)
  })
}

// Reads each file in 2.5 seconds, and then takes 10 to close.
fn closes_slowly(files: Size) -> Text {
  var made = Trace.over(files, 20 * megabyte)
  for index in 0..10 * files + 40 {
    open: Int? = if index < 10 * files { index / 10 } else { none }
    read = min(index, 10 * files) * 2 * megabyte
    made.see(F64(index) / 4.0, open, index % 10 * 2 * megabyte, read)
  }

  made.ending(2.5 * F64(files) + 10.0, :succeeded)
}

test "after a trial on one file, a whole run has its end in range" with scenarios {
  with_tool(() => {
    expect run_command(learning, input: closes_slowly(1)).stdout
      .ends_with("Remembered: 1 pass over 20.0 MB in 12s.\n")
    expect_all_hold(run_command(learning, input: closes_slowly(40)).stdout, 110)
  })
}
