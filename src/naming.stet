// Names a converter, so that its runs are found again however it was started.

// Programs that only run another. Their names may end in a version, as in python3.12.
const runners: List<Text> = [
  "bash", "dash", "env", "ionice", "java", "julia", "nice", "node", "nohup", "octave", "perl",
  "pypy", "python", "Rscript", "ruby", "sh", "stdbuf", "time", "timeout", "zsh",
]

// Returns the first word that's neither a runner nor a runner's option.
pub fn converter_name(words: [Text]) -> Text? {
  for index, word in words {
    is_code = index > 0 and words[index - 1] == "-c" and word.has(' ')
    if is_code { return word }
    name = file_name(word)
    if not is_runner(name) and not is_option(word) { return name }
  }

  file_name(try words.first())
}

fn is_runner(name: Str) -> Bool { runners.has(name.trim_chars(version_bytes)) }

const version_bytes = ascii_set("0123456789.")

// Such as -u, the 10 of `nice -n 10`, the 8h of `timeout 8h`, or MODE=fast.
fn is_option(word: Str) -> Bool {
  word.starts_with("-") or word.has('=') or word.trim_chars(unit_bytes).to_float() is not none
}

const unit_bytes = ascii_set("smhd")

fn file_name(word: Str) -> Text {
  (_, some(name)) = word.cut_last('/') else return word
  name
}

test "a script has one name, whether it's run directly or through other programs" {
  command = each(
    "./conv.py in",
    "/usr/bin/python3.12 -u /opt/conv.py in",
    "nice -n 10 env MODE=fast timeout 8h python conv.py",
  )

  expect converter_name(command.words().map(word => copy word)) == "conv.py"
}

expect converter_name(["/opt/my tools/7z", "x"]) == "7z"
expect converter_name(["java", "-Xmx4g", "-jar", "lib/conv.jar"]) == "conv.jar"
expect converter_name(["sh", "-c", "conv in/*.raw"]) == "conv in/*.raw"
expect converter_name(["/bin/bash"]) == "bash"
expect converter_name([]) is none

expect converter_name(["python3", "-W", "ignore", "conv.py"]) == "conv.py"
expect converter_name(["bash", "-euo", "pipefail", "conv.sh"]) == "conv.sh"
expect converter_name(["bash", "-lc", "conv in/"]) == "conv in/"
expect converter_name(["m3", "in"]) == "m3"

test "a converter's name doesn't depend on its runners, their options or its arguments" {
  wrapper = each(
    "",
    "nice -10",
    "nohup ionice -c idle -n7",
    "env -u LANG -C /data MODE=fast",
    "stdbuf -o L -eL",
    "timeout -s KILL -k 1m 8h",
    "timeout --signal TERM 0.5d",
    "/usr/bin/time -vo times",
    "time -o/tmp/foo",
  )

  interpreter = each(
    "",
    "python3 -uW ignore -X utf8",
    "python -Wonce -m",
    "bash -euo pipefail +O extglob",
    "sh -ec",
    "java -Xmx4g -cp lib/* --add-opens a/b=c",
    "perl -w -I lib",
    "ruby -r json",
    "node -r esm",
    "julia -t auto --project=. -O 3",
    "octave -q --path lib",
    "Rscript --vanilla",
  )

  (program, name) = each(("conv", "conv"), ("m3", "m3"), ("/year=2026/conv", "conv"))
  words = "{wrapper} {interpreter} {program} -c fast in/".words().map(word => copy word)

  // To env itself, such a path is a variable.
  if wrapper.starts_with("env") and interpreter.is_empty() and program.has('=') { return }
  expect converter_name(words) == name
}
