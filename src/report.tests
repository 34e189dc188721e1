import ./made_up { Converter }
import ./runs

fn rows(gauge: Gauge, known: Knowledge = Knowledge {}) -> List<Text> {
  describe("sonarconv", gauge, known, none).rows.map(row => "{row.label}: {row.text}")
}

const two_passes = Converter { seconds_per_file: [20, 20] }

test "a first run says that the number of passes is unknown" {
  expect rows(two_passes.watch(50)) == [
    "File: 2.raw, 52% of 1.0 MB",
    "Pass: 1 of an unknown number",
    "Read: [######..................] 25% of 1 pass over 10 files (10.0 MB)",
    "Finish: unknown, as the number of passes is. This pass ends in 2m to 3m. "
      + "Another pass at this pace would add 3m 18s.",
  ]
}

test "a known converter gets a finishing time, and its source" {
  known = Knowledge {
    runs: [runs.learn(two_passes.watch(), :succeeded) else panic("it's learned")],
  }

  expect rows(two_passes.watch(310, joined_after: 250), known)[1..] == [
    "Pass: about 2 of 2, as in 1 earlier run",
    "Read: [##################......] 77% of 2 passes over 10 files (10.0 MB)",
    "Finish: in 59s to 2m 10s",
    "Note: The work that it did before this watch began is an estimate.",
  ]

  three_passes = Converter { seconds_per_file: [20, 20, 20] }
  expect rows(three_passes.watch(450), known)[1]
    == "Pass: 3 of an unknown number, more than in earlier runs"
}

test "a move back is shown as undecided" {
  expect rows(Converter { hop_every: 51 }.watch(50))[0]
    == "File: 2.raw, 47% of 1.0 MB (it has gone back: a hop, or a new pass?)"
}

test "offsets that reveal nothing are said to" {
  note = "Note: Offsets reveal nothing: they aren't moving, as happens with mmap or pread."
  expect rows(Converter { shows_offsets: false }.watch(50)).has(note)
  expect rows(Converter { shows_offsets: false, reads_per_byte: 0 }.watch(50)) == [
    "File: 2.raw (1.0 MB)",
    "Pass: unknown",
    "Finish: unknown. There's no progress to measure yet.",
    note,
  ]
}
