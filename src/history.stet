// Keeps each converter's latest completed runs in one JSON file.
import cli
import error
import io
import json { Json }
import printf
import ./folder
import ./runs { Run }
import ./wording

// Older runs are dropped, so that one odd run doesn't widen every estimate for good.
const runs_kept = 5

pub data History { converters: Map<Text, List<Run>> = Map() }
pub History is Json { is_saved = true }

pub fn load(file: Path) -> History {
  saved = io.read(file) catch io.Error { reason: :missing, .. } { return History {} }
  decode(saved, file)
}

fn decode(saved: [u8], file: Path) -> History {
  json.decode_saved<History>(saved) catch e { fail error.other("{file} is damaged: {e}") }
}

// Fails if there's no folder to save this history in, which a run would only find at its end.
pub fn check_folder(given: cli.File) {
  file = given.path()
  folder.check_link(file)
  parent: Path = if given.text().ends_with("/") {
    file
  } else {
    "{given.setting().parent_folder()}"
  }

  if io.stat(parent)?.kind != :folder {
    fail error.other("can't remember runs in {file}: there's no such folder")
  }
}

// Fails if writing `output` would ruin the history in `file`, which needn't exist yet.
pub fn check_apart(file: Path, output: Path) {
  if io.is_within(output, file) or io.is_same_file(output, file) {
    fail error.other("{output} is where runs are remembered")
  }
}

// Watchers that finish together take turns, and a damaged file is left as it is.
pub fn remember(file: Path, converter: Str, run: Run) {
  claim never uses files except [io.update]
  claim if succeeds { io.update(file) returned _ }

  io.update(file, saved => {
    // Whatever history the file holds at this watcher's turn, it's replaced by that and this run.
    claim every was: History {
      if succeeds and holds(saved, was) {
        any now: History {
          json.spells(result, now) and now.follows(was, converter, run)
        }
      }
    }

    var history = if saved is some(bytes) { decode(bytes, file) } else { History {} }
    history.add(converter, run)
    json.encode(history).into_bytes()
  })
}

spec fn holds(saved: [u8]?, history: History) -> Bool {
  if saved is some(bytes) { json.spells(bytes, history) } else { history.converters.is_empty() }
}

// Whether this is `was` with one more run. Only that converter's oldest may have made way for it.
spec fn History.follows(self, was: History, converter: Str, run: Run) -> Bool {
  earlier = was.converters.get(converter) else []
  @converters.get(converter) is some(runs)
    and identical(runs[..], earlier[max(earlier.size - 4, 0)..] + [run])
    and every other: Text {
      other == converter or identical(@converters.get(other), was.converters.get(other))
    }
}

fn History.add(edit self, converter: Str, take run: Run) {
  claim @follows(old self, converter, run)

  edit runs = @converters.get_or_insert(converter, [])
  runs.push(run)
  if runs.size > runs_kept { runs.remove_range(0, runs.size - runs_kept) }
}

pub fn History.runs_of(self, converter: Str) -> List<Run> { @converters.get(converter) else [] }

pub fn History.listing(self) -> List<Text> {
  if @converters.is_empty() { return ["No completed runs are remembered yet."] }

  var lines = List<Text>()
  for converter, runs in @converters {
    lines.push(printf.replace_control_chars(converter))
    for run in runs { lines.push("  {summary(run)}") }
  }

  lines
}

pub fn summary(run: Run) -> Text {
  extent = "over {wording.size(run.input_bytes)} in {wording.seconds(run.seconds)}"
  shape = run.shape else return "an unknown number of passes {extent}"
  about = if shape.is_counted { "" } else { "about " }
  "{about}{shape.passes.with_noun("pass", "passes")} {extent}"
}
