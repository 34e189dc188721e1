// A trace is a watch written down, as lines of JSON: a Setup, then Samples, then perhaps an End.
import json { Json }
import ./samples { Ending, Sample, Seconds, Setup }

pub data End { at: Seconds, ending: Ending }
End is Json { ending as "end" }

pub type Entry = setup(Setup) | sample(Sample) | end(End)

pub data Invalid { why: Text }

// Checks each line against those before it, so that what it returns is safe to watch.
pub type Reader { inputs: Set<Text>? = none, at: F64? = none, has_ended: Bool = false }

pub fn Reader.new() -> Reader { Reader {} }

pub fn Reader.read(edit self, line: [u8]) -> Entry fails Invalid {
  if @has_ended { fail Invalid { why: "the run has already ended" } }
  entry = decode(line, is_first: @inputs is none) catch e { fail Invalid { why: "{e}" } }
  match entry {
    :setup(setup) => {
      names = Set.of(setup.inputs.map(input => copy input.name))
      if names.size < setup.inputs.size { fail Invalid { why: "two inputs have the same name" } }
      @inputs = names
    }
    :sample(sample) => {
      for handle in sample.handles {
        if @inputs?.has(handle.file) != true {
          fail Invalid { why: "{handle.file} isn't an input" }
        }
      }

      @move_to(sample.at)
    }
    :end(end) => {
      if @at is none { fail Invalid { why: "the run ends before any sample" } }
      @move_to(end.at)
      @has_ended = true
    }
  }

  entry
}

fn Reader.move_to(edit self, at: F64) {
  if @at is some(before) and at < before { fail Invalid { why: "time goes backward" } }
  @at = at
}

data MaybeEnd { end: json.RawJson? }
MaybeEnd is Json

fn decode(line: [u8], is_first: Bool) -> Entry {
  if is_first { return :setup(json.decode_strict<Setup>(line)) }
  if json.decode<MaybeEnd>(line).end is not none { return :end(json.decode_strict<End>(line)) }
  :sample(json.decode_strict<Sample>(line))
}

pub fn Entry.line(self) -> Text {
  match self {
    :setup(setup) => "{json.encode(setup)}\n"
    :sample(sample) => "{json.encode(sample)}\n"
    :end(end) => "{json.encode(end)}\n"
  }
}
