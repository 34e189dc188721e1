// These tests give all that the real main prints, for cases that the owner chose.
import json
import server/scenarios { CommandResult, read_file, run_command, write_file }
import ./main
import ./runs { Run, Shape }
import ./samples { Input }
import ./traces { Trace, megabyte }

fn with_tool(scene: fn()) { scenarios.run(main.main, autostart: false, scene) }

// Replays a trace that's accepted, and returns what's printed.
fn replayed(options: Str, input: Str) -> Text {
  result = run_command("replay - {options}", input: input)
  expect result.exit_code == 0 and result.stderr.is_empty()
  result.stdout
}

// Reads these inputs in turn, at 1 MB a second.
fn steady(files: Size, megabytes: Size, order: [Int]) -> Trace {
  var made = Trace.over(files, megabytes * megabyte)
  for second in 0..megabytes * order.size {
    offset = second % megabytes * megabyte
    made.see(F64(second), order[second / megabytes], offset, read: second * megabyte)
  }

  made
}

fn remember(earlier: List<Run>) {
  write_file("h.json", "\{\"converters\": \{\"conv\": {json.encode(earlier)}}}")
}

test "a converter that maps its files goes by an earlier run, and is remembered by its length"
    with scenarios {
  with_tool(() => {
    remember([Run { seconds: 100.0, input_bytes: 5e7, kinds: ["raw"] }])
    var made = Trace.over(2, 50 * megabyte)
    for second in 0..300 { made.see(F64(second), second / 150, read: 4096) }
    expect replayed("--every 4m --history h.json", made.ending(300.0, :succeeded)) == """
      conv has run for 3s
        File    a.raw (50.0 MB)
        Pass    unknown
        Finish  in 2m 20s to 4m 30s, going only by earlier runs and the input's size
        Note    Offsets reveal nothing: they hardly move, as happens with mmap or pread.

      conv has run for 4m 03s
        File    b.raw (50.0 MB)
        Pass    unknown
        Finish  within 24s, going only by earlier runs and the input's size
        Note    Offsets reveal nothing: they hardly move, as happens with mmap or pread.

      conv has run for 4m 27s
        File    b.raw (50.0 MB)
        Pass    unknown
        Finish  unknown. It has taken longer than earlier runs would suggest.
        Note    Offsets reveal nothing: they hardly move, as happens with mmap or pread.

      conv finished after 5m.
      Remembered: an unknown number of passes over 100.0 MB in 5m.

      """

    listing = """
      conv
        an unknown number of passes over 50.0 MB in 1m 40s
        an unknown number of passes over 100.0 MB in 5m

      """
    expect run_command("history --history h.json") == CommandResult { stdout: listing }
  })
}

test "a converter that uses pread has rough figures, and is stalled once its count stops"
    with scenarios {
  with_tool(() => {
    var made = Trace.over(2, 50 * megabyte)
    for second in 0..130 {
      made.see(F64(second), min(second / 50, 1), read: min(second, 60) * megabyte)
    }

    expect replayed("--every 50s --passes 1", made.ending(130.0, :still_running)) == """
      conv has run for 3s
        File    a.raw (50.0 MB)
        Pass    unknown
        Finish  unknown. There's no progress to measure yet.
        Note    Offsets reveal nothing: they hardly move, as happens with mmap or pread.

      conv has run for 13s
        File    a.raw (50.0 MB)
        Pass    about 1 of 1, as you gave
        Read    [##......................] 12% of 1 pass over 2 files (100.0 MB)
        Finish  in 1m to 2m 10s
        Note    Offsets reveal nothing: they hardly move, as happens with mmap or pread.
        Note    These figures are rough. They come from its count of bytes read, from any source.

      conv has run for 1m 03s
        File    b.raw (50.0 MB)
        Pass    about 1 of 1, as you gave
        Read    [#############...........] 57% of 1 pass over 2 files (100.0 MB)
        Finish  in 34s to 1m 10s
        Note    Offsets reveal nothing: they hardly move, as happens with mmap or pread.
        Note    These figures are rough. They come from its count of bytes read, from any source.

      conv has run for 1m 53s
        File    b.raw (50.0 MB)
        Pass    about 1 of 1, as you gave
        Read    [#############...........] 57% of 1 pass over 2 files (100.0 MB)
        Finish  in 1m to 4m 10s
        Note    Offsets reveal nothing: they hardly move, as happens with mmap or pread.
        Note    These figures are rough. They come from its count of bytes read, from any source.

      conv has run for 2m 03s
        File    b.raw (50.0 MB)
        Pass    about 1 of 1, as you gave
        Read    [#############...........] 57% of 1 pass over 2 files (100.0 MB)
        Finish  unknown. It has made no visible progress for 1m 03s.
        Note    Offsets reveal nothing: they hardly move, as happens with mmap or pread.
        Note    These figures are rough. They come from its count of bytes read, from any source.

      conv is still running after 2m 10s.

      """
  })
}

// A run over 100 MB at 1 MB a second.
fn steady_run(passes: runs.Passes) -> Run {
  shape = Shape {
    passes,
    folders_read: F64(passes),
    times: List.filled_by(61, slice => (F64(slice) / 60.0 * 1e6).round() / 1e6),
    is_counted: true,
  }

  Run { seconds: 100.0 * F64(passes), input_bytes: 1e8, kinds: ["raw"], shape }
}

test "runs of one pass and of two are both allowed for, until a second pass begins" with scenarios {
  with_tool(() => {
    remember([steady_run(1), steady_run(2)])
    input = steady(2, 50, [0, 1, 0, 1]).ending(200.0, :succeeded)
    expect replayed("--every 1m --history h.json", input) == """
      conv has run for 3s
        File    a.raw (50.0 MB)
        Pass    unknown
        Finish  in 1m 10s to 4m 30s, going only by earlier runs and the input's size

      conv has run for 13s
        File    a.raw, 26% of 50.0 MB
        Pass    1 of 1 to 2, as in 2 earlier runs
        Read    [#.......................] 6% of 2 passes over 2 files (100.0 MB)
        Finish  in 1m to 4m

      conv has run for 1m 13s
        File    b.raw, 46% of 50.0 MB
        Pass    1 of 1 to 2, as in 2 earlier runs
        Read    [########................] 36% of 2 passes over 2 files (100.0 MB)
        Finish  in 20s to 2m 30s

      conv has run for 2m 13s
        File    a.raw, 66% of 50.0 MB
        Pass    2 of 2, as in 1 earlier run
        Read    [###############.........] 66% of 2 passes over 2 files (100.0 MB)
        Finish  in 57s to 1m 20s

      conv has run for 3m 13s
        File    b.raw, 86% of 50.0 MB
        Pass    2 of 2, as in 1 earlier run
        Read    [#######################.] 96% of 2 passes over 2 files (100.0 MB)
        Finish  in 4s to 8s

      conv finished after 3m 20s.
      Remembered: 2 passes over 100.0 MB in 3m 20s.

      """
  })
}

test "a converter that reads each file twice in turn is timed through the folder" with scenarios {
  with_tool(() => {
    input = steady(4, 25, [0, 0, 1, 1, 2, 2, 3, 3]).ending(200.0, :succeeded)
    expect replayed("--brief --every 1m", input) == """
      conv after 3s: no progress to measure yet
      conv after 13s: 13% read, finish unknown, this pass ends in 1m to 1m 50s
      conv after 1m 13s: 36% read, finish unknown, through the folder in 1m 40s to 2m 30s
      conv after 2m 13s: 66% read, finish unknown, through the folder in 57s to 1m 20s
      conv after 3m 13s: 96% read, finish unknown, through the folder in 4s to 8s
      conv finished after 3m 20s.

      """
  })
}

test "a watch with a damaged history reports as a first run does, and leaves it alone"
    with scenarios {
  with_tool(() => {
    write_file("h.json", "oops\n")
    var made = steady(2, 50, [0, 1])
    made.setup.inputs.push(Input { name: "notes.txt", size: 30 * megabyte })
    input = made.ending(100.0, :succeeded)
    result = run_command("replay - --every 1h --history h.json", input: input)
    expect result.exit_code == 2 and result.stderr.contains("damaged")
    expect read_file("h.json") == "oops\n"
    expect result.stdout == """
      conv has run for 3s
        File    a.raw (50.0 MB)
        Pass    unknown
        Finish  unknown. There's no progress to measure yet.

      conv has run for 13s
        File    a.raw, 26% of 50.0 MB
        Pass    1 of an unknown number
        Read    [###.....................] 13% of 1 pass over 2 files (100.0 MB)
        Finish  unknown without the number of passes. This pass ends in 1m to 2m 30s. Another pass at this pace would add 1m 40s.
        Note    It may yet read 30.0 MB more, in other kinds of file.

      conv finished after 1m 40s.

      """
  })
}

test "comments count in the number of a trace's faulty line" with scenarios {
  with_tool(() => {
    lines = steady(2, 50, [0]).ending(50.0, :succeeded).lines()
    result =
      run_command("replay -", input: [lines[0], lines[2], "# a comment", lines[1]].join("\n"))
    expect result == CommandResult { exit_code: 2, stderr: "waitup: line 4: time goes backward\n" }
  })
}

// Saves the record of a replay that was last written at this hour, after `number` minutes.
fn write_record(number: Int, hour: Int, is_closed: Bool) {
  report = `{"title": "conv has run for 1m", "rows": [{"label": "Finish", "text": "in 1m to 2m"}], "topic": "finish"}`
  sight = "\{\"converter\": \"conv\", \"at\": {60 * number}, \"age\": {60 * number}, \"report\": {report}}"
  var fields = "\"written\": \"2020-07-10T{hour.zero_pad(2)}:00:00Z\", \"sight\": {sight}"
  if is_closed {
    fields += ", \"closing\": \{\"ending\": \"succeeded\", \"lines\": [\"conv finished after {number}m.\"]}"
  }

  write_file("w/{number}.watch/record.json", "\{{fields}}")
}

test "of twelve records, a brief listing has the ten that ended or were seen last" with scenarios {
  with_tool(() => {
    for index, hour in [23, 2, 3, 1, 5, 6, 7, 8, 9, 10, 11, 0] {
      number = index + 1
      write_record(number, hour, is_closed: number is not 4 | 5)
    }

    listing = """
      1: conv finished after 1m.
      2: conv finished after 2m.
      3: conv finished after 3m.
      5: conv was last seen running after 5m, and isn't being watched.
      6: conv finished after 6m.
      7: conv finished after 7m.
      8: conv finished after 8m.
      9: conv finished after 9m.
      10: conv finished after 10m.
      11: conv finished after 11m.

      """
    expect run_command("status --brief --watches w") == CommandResult { stdout: listing }
  })
}
