// These tests run the real main on a simulated machine.
import server/scenarios { CommandResult, run_command }
import ./made_up { Converter }
import ./samples { Ending }
import ./trace { End, Entry }

fn trace_of(converter: Converter, ending: Ending = :succeeded, name: Str = "sonarconv") -> Text {
  seen = converter.samples()
  var text = Entry.setup(samples.Setup { ..converter.setup(), converter: name }).line()
  for sample in seen { text += Entry.sample(sample).line() }
  text + Entry.end(End { at: F64(seen.size), ending }).line()
}

const two_passes = Converter { files: 2, seconds_per_file: [10, 10] }

fn with_tool(scene: fn()) {
  good = trace_of(two_passes)
  scenarios.run(main, autostart: false, files: [("good", good.bytes)], scene)
}

test "a replay reports at the interval, and says how the run ended" with scenarios {
  with_tool(() => {
    output = run_command("replay good --passes 2 --every 10s").stdout
    expect output.lines().filter(line => line.starts_with("sonarconv")) == [
      "sonarconv has run for 3s",
      "sonarconv has run for 13s",
      "sonarconv has run for 23s",
      "sonarconv has run for 33s",
      "sonarconv finished after 40s.",
    ]

    expect output.contains("  File    1.raw, 35% of 1.0 MB\n  Pass    2 of 2, as you gave\n")
  })
}

const setup_line = `{"converter": "c", "inputs": [{"name": "a", "size": 9}]}`

fn refusal(lines: [Str]) -> Text {
  result = run_command("replay -", input: lines.join("\n"))
  expect result.exit_code == 2
  result.stderr.trim_prefix("waitup: ").trim()
}

test "a trace may have comments, and may stop before the run does" with scenarios {
  with_tool(() => {
    expect run_command("replay -", input: ["# hello", setup_line, "", `{"at": 2}`].join("\n"))
      == CommandResult { stdout: "c is still running after 2s.\n" }
  })
}

test "a faulty trace is refused, with its line" with scenarios {
  with_tool(() => {
    end = `{"at": 1, "end": "failed"}`
    expect refusal([setup_line]) == "the trace has no samples"
    expect refusal([setup_line, end]) == "line 2: the run ends before any sample"
    expect refusal([setup_line, `{"at": 2}`, end]) == "line 3: time goes backward"
    expect refusal([setup_line, `{"at": 0}`, end, end]) == "line 4: the run has already ended"
    expect refusal([setup_line, `{"at": 0, "open": [{"fd": 3, "file": "b", "offset": 0}]}`])
      == "line 2: b isn't an input"
    expect refusal([setup_line, each(`{"at": -1}`, `{"at": 0, "opne": []}`, "at 0")])
      .starts_with("line 2: ")
  })
}
