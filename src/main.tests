// These tests run the real main on a simulated machine.
import server/scenarios {
  CommandResult, check_all_or_nothing, check_concurrent, read_file, run_command, write_file,
}
import ./made_up { Converter }
import ./samples { Ending }
import ./trace { End, Entry }

fn trace_of(converter: Converter, ending: Ending = :succeeded, name: Str = "sonarconv") -> Text {
  seen = converter.samples()
  var text = Entry.setup(samples.Setup { ..converter.setup(), converter: name }).line()
  for sample in seen { text += Entry.sample(sample).line() }
  text + Entry.end(End { at: F64(seen.size), ending }).line()
}

const two_passes = Converter { files: 2, seconds_per_file: [10, 10] }

fn with_tool(scene: fn()) {
  good = trace_of(two_passes)
  scenarios.run(main, autostart: false, files: [("good", good.bytes)], scene)
}

test "a replay reports at the interval, and says how the run ended" with scenarios {
  with_tool(() => {
    output = run_command("replay good --passes 2 --every 10s").stdout
    expect output.lines().filter(line => line.starts_with("sonarconv")) == [
      "sonarconv has run for 3s",
      "sonarconv has run for 13s",
      "sonarconv has run for 23s",
      "sonarconv has run for 33s",
      "sonarconv finished after 40s.",
    ]

    expect output.contains("  File    1.raw, 35% of 1.0 MB\n  Pass    2 of 2, as you gave\n")
  })
}

const setup_line = `{"converter": "c", "inputs": [{"name": "a", "size": 9}]}`

fn refusal(lines: [Str]) -> Text {
  result = run_command("replay -", input: lines.join("\n"))
  expect result.exit_code == 2
  result.stderr.trim_prefix("waitup: ").trim()
}

test "a trace may have comments, and may stop before the run does" with scenarios {
  with_tool(() => {
    expect run_command("replay -", input: ["# hello", setup_line, "", `{"at": 2}`].join("\n"))
      == CommandResult { stdout: "c is still running after 2s.\n" }
  })
}

test "a faulty trace is refused, with its line" with scenarios {
  with_tool(() => {
    end = `{"at": 1, "end": "failed"}`
    expect refusal([setup_line]) == "the trace has no samples"
    expect refusal([setup_line, end]) == "line 2: the run ends before any sample"
    expect refusal([setup_line, `{"at": 2}`, end]) == "line 3: time goes backward"
    expect refusal([setup_line, `{"at": 0}`, end, end]) == "line 4: the run has already ended"
    expect refusal([setup_line, `{"at": 0, "open": [{"fd": 3, "file": "b", "offset": 0}]}`])
      == "line 2: b isn't an input"
    expect refusal([setup_line, each(`{"at": -1}`, `{"at": 0, "opne": []}`, "at 0")])
      .starts_with("line 2: ")
  })
}

test "a completed run teaches the next one, for that converter only" with scenarios {
  with_tool(() => {
    first = run_command("replay good --history h").stdout
    expect first.contains("1 of an unknown number")
    expect first.ends_with("Remembered: 2 passes over 2.0 MB in 40s.\n")
    expect run_command("replay good --history h").stdout.contains("1 of 2, as in 1 earlier run")

    other = trace_of(two_passes, name: "other")
    expect not run_command("replay - --history h", input: other).stdout.contains("earlier run")
  })
}

test "a run that failed or wasn't watched to its end isn't remembered" with scenarios {
  with_tool(() => {
    input = trace_of(two_passes, each(:failed, :still_running))
    expect run_command("replay - --history h", input: input).exit_code == 0
    expect run_command("history --history h").stdout == "No completed runs are remembered yet.\n"
  })
}

test "the last five runs are kept" with scenarios {
  with_tool(() => {
    _ = run_command("replay - --history h", input: trace_of(Converter { files: 1 }))
    for _ in 0..5 { _ = run_command("replay good --history h") }
    expect run_command("history --history h").stdout
      == "sonarconv\n" + "  2 passes over 2.0 MB in 40s\n".repeat(5)
  })
}

test "a damaged history is reported and left alone, and the watch goes on" with scenarios {
  with_tool(() => {
    write_file("h", "oops")
    result = run_command("replay good --history h")
    expect result.exit_code == 2 and result.stdout.ends_with("finished after 40s.\n")
    expect result.stderr.contains("going on without")
      and result.stderr.contains("couldn't be remembered")
    expect read_file("h") == "oops"
  })
}

test "two watchers that finish together are both remembered" with scenarios {
  with_tool(() => {
    write_file("other", trace_of(two_passes, name: "other"))
    check_concurrent("replay good --history h", "replay other --history h")
  })
}

test "whatever fails, the history is the old one or the new one" with scenarios {
  with_tool(() => {
    _ = run_command("replay good --history h")
    check_all_or_nothing("replay good --history h", reads: ["history --history h"])
  })
}
