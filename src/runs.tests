import ./foretold { passes_learned }
import ./made_up { Converter }

test "a run that succeeds teaches its passes, in either order of reading" {
  converter = Converter {
    seconds_per_file: [10, 20, 10],
    is_file_by_file: each(false, true),
    hop_every: 7,
  }

  expect passes_learned(converter.watch(), :succeeded) == 3
}

test "a run that succeeds teaches how long each pass and the closing work take" {
  converter = Converter { seconds_per_file: [10, 30], closing_seconds: 100 }
  shape = learn(converter.watch(), :succeeded)?.shape else panic("nothing was learned")
  expect shape.is_counted and (shape.folders_read - 2.0).abs() < 0.01
  expect (shape.time_at(0.5) - 0.2).abs() < 0.01 and (shape.time_at(1.0) - 0.8).abs() < 0.01
}

test "a run that failed or is still going teaches nothing" {
  expect learn(Converter {}.watch(), each(:failed, :still_running)) is none
}

test "a run on a few of the files teaches nothing" {
  expect learn(Converter {}.watch(until: each(2, 60)), :succeeded) is none
}

test "a run with no exit status is remembered only if it looks complete" {
  converter = Converter { seconds_per_file: [20, 20] }
  joined_after = each(50, 250)
  expect passes_learned(converter.watch(joined_after: joined_after), :ended) == 2
  expect learn(converter.watch(until: each(299, 339, 390), joined_after: joined_after), :ended)
    is none
}

test "a run that showed no progress teaches only its length" {
  converter = Converter { shows_offsets: false, reads_per_byte: 0 }
  expect learn(converter.watch(), :succeeded)
    == Run { seconds: 200.0, input_bytes: 1e7, kinds: ["raw"] }
}

test "a run that ended while the watcher was suspended teaches nothing" {
  var gauge = Converter { seconds_per_file: [20, 20] }.watch(until: 190)
  gauge.end_at(400.0)
  expect learn(gauge, :succeeded) is none
}

test "an attached run that's killed early in its second pass isn't remembered as one" {
  converter = Converter { seconds_per_file: [20, 20], shows_offsets: false }
  expect learn(converter.watch(until: 240, joined_after: 60), :ended) is none
}

type MidPass = Int where 4 <= it <= 94

test "an attached run that ends plainly inside a pass is never remembered" (
  files_read: MidPass,
  shows_offsets: Bool,
) {
  // The count of bytes read may be a tenth too high, so it takes longer to be plain.
  files = if shows_offsets { Int(files_read) } else { max(files_read, 15) }
  converter = Converter { files: 100, seconds_per_file: [8, 8], shows_offsets }
  expect learn(converter.watch(until: 8 * (100 + files) - 1, joined_after: 160), :ended) is none
}
