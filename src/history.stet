// Keeps each converter's latest completed runs in one JSON file.
import error
import io
import json { Json }
import printf
import ./runs { Run }
import ./wording

// Older runs are dropped, so that one odd run doesn't widen every estimate for good.
const runs_kept = 5

pub data History { converters: Map<Text, List<Run>> = Map() }
pub History is Json { is_saved = true }

pub fn load(file: Path) -> History {
  saved = io.read(file) catch io.Error { reason: :missing, .. } { return History {} }
  decode(saved, file)
}

fn decode(saved: [u8], file: Path) -> History {
  json.decode_saved<History>(saved) catch e { fail error.other("{file} is damaged: {e}") }
}

// Watchers that finish together take turns, and a damaged file is left as it is.
pub fn remember(file: Path, converter: Str, run: Run) {
  io.update(file, saved => {
    var history = if saved is some(bytes) { decode(bytes, file) } else { History {} }
    history.add(converter, run)
    json.encode(history).into_bytes()
  })
}

fn History.add(edit self, converter: Str, take run: Run) {
  edit runs = @converters.get_or_insert(converter, [])
  runs.push(run)
  if runs.size > runs_kept { runs.remove_range(0, runs.size - runs_kept) }
}

pub fn History.runs_of(self, converter: Str) -> List<Run> { @converters.get(converter) else [] }

pub fn History.listing(self) -> List<Text> {
  if @converters.is_empty() { return ["No completed runs are remembered yet."] }

  var lines = List<Text>()
  for converter, runs in @converters {
    lines.push(printf.replace_control_chars(converter))
    for run in runs { lines.push("  {summary(run)}") }
  }

  lines
}

pub fn summary(run: Run) -> Text {
  extent = "over {wording.size(run.input_bytes)} in {wording.seconds(run.seconds)}"
  shape = run.shape else return "an unknown number of passes {extent}"
  about = if shape.is_counted { "" } else { "about " }
  "{about}{shape.passes.with_noun("pass", "passes")} {extent}"
}
