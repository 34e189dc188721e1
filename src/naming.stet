// Names a converter, so that its runs are found again however it was started.

// A program that only runs another. Its `names` may be followed by a version, as in python3.12. The
// word after an option in `with_value` isn't the converter, and one after `with_code` is its code.
data Runner {
  names: Text,
  with_value: Text = "",
  with_code: Text = "",
  with_pair: Text = "",            // options that take a name and then its value
  has_operand: Bool = false,       // whether one comes before the converter, as a lock file does
  has_word_options: Bool = false,  // whether -np is one option, and the same as --np
}

const runners: List<Runner> = [
  Runner { names: "bash dash sh zsh", with_value: "-o +o -O +O --rcfile", with_code: "-c" },
  Runner { names: "env", with_value: "-C -u --chdir --unset" },
  Runner {
    names: "flock",
    with_value: "-E -w --conflict-exit-code --timeout --wait",
    with_code: "-c --command",
    has_operand: true,
  },
  Runner { names: "ionice", with_value: "-c --class" },
  Runner {
    names: "java",
    with_value: "-add-exports -add-modules -add-opens -class-path -classpath -cp -module-path -p",
    has_word_options: true,
  },
  Runner {
    names: "julia",
    with_value: "-C -J -L -p -t --load --procs --sysimage --threads",
    with_code: "-e --eval",
  },
  Runner {
    names: "mpiexec mpiexec.hydra mpiexec.mpich mpiexec.openmpi mpirun mpirun.mpich mpirun.openmpi",
    with_value: "-H -bind-to -binding -bootstrap -cpu-list -cpu-set -default-hostfile -envlist -f "
      + "-genvlist -host -hostfile -hosts -iface -launcher -machinefile -map-by -output "
      + "-output-filename -path -prefix -rank-by -rankfile -rf -stdin -tmpdir -wd -wdir -x",
    with_pair: "-env -genv -gmca -mca -pmixmca -prtemca",
    has_word_options: true,
  },
  Runner { names: "nice nohup setsid" },
  Runner { names: "node", with_value: "-r --import --require", with_code: "-e --eval" },
  Runner { names: "octave", with_value: "-p --path", with_code: "--eval" },
  Runner { names: "perl", with_value: "-I -M", with_code: "-e -E" },
  Runner { names: "pypy python", with_value: "-W -X", with_code: "-c" },
  Runner { names: "Rscript", with_code: "-e" },
  Runner { names: "ruby", with_value: "-C -E -I -r", with_code: "-e" },
  Runner { names: "stdbuf", with_value: "-e -i -o --error --input --output" },
  Runner {
    names: "sudo",
    with_value: "-D -R -T -g -h -p -r -t -u "
      + "--chdir --chroot --command-timeout --group --host --prompt --role --type --user",
  },
  Runner { names: "taskset", has_operand: true },
  Runner { names: "time", with_value: "-f -o --format --output" },
  Runner { names: "timeout", with_value: "-s --signal" },
]

// Returns the first word that's neither a runner nor a runner's option or operand.
pub fn converter_name(words: [Text]) -> Text? {
  var runner = Runner { names: "" }, option = "", awaits_value = false, awaits_operand = false
  for word in words {
    before = replace(edit option, "")
    if replace(edit awaits_value, false) or runner.with_value.words().has(before) { continue }
    if runner.with_code.words().has(before) and (word.has(' ') or word.has('(')) { return word }

    if runner.with_pair.words().has(before) {
      awaits_value = not word.has('=')
    } else if word.starts_with("-") or word.starts_with("+") {
      option = runner.last_option(word)
    } else if not replace(edit awaits_operand, false) and not runner.is_setting(word) {
      name = file_name(word)
      runner = runner_named(name) else return name
      awaits_operand = runner.has_operand
    }
  }

  file_name(try words.first())
}

fn runner_named(name: Str) -> Runner? {
  runners.first_where(runner => runner.names.words().has(name.trim_chars(version_bytes)))
}

const version_bytes = ascii_set("0123456789.")

// Letters may be run together, as in -euo. The first that takes a value has the rest of the word,
// if there's any.
fn Runner.last_option(self, word: Str) -> Text {
  if @has_word_options {
    return if word.starts_with("--") { word[1..] } else { word }
  }

  if word.starts_with("--") { return word }

  letters = word.char_list()
  for index in 1..letters.size {
    option = "{letters[0]}{letters[index]}"
    if @with_value.words().has(option) or @with_code.words().has(option) {
      return if index == letters.size - 1 { option } else { "" }
    }
  }

  word
}

// Such as the 10 of `nice -n 10`, the 8h of `timeout 8h`, or the MODE=fast of `env MODE=fast`.
fn Runner.is_setting(self, word: Str) -> Bool {
  if @names == "env" { return word.has('=') }
  if @names == "sudo" { return word.has('=') and not word.starts_with("/") }
  if not (word.get(0)?.is_digit() else false) { return false }
  number = if @names == "timeout" { word.trim_chars(unit_bytes) } else { word }
  number.to_float() is not none
}

const unit_bytes = ascii_set("smhd")

fn file_name(word: Str) -> Text {
  (_, some(name)) = word.cut_last('/') else return word
  name
}

test "a script has one name, whether it's run directly or through other programs" {
  command = each(
    "./conv.py in",
    "/usr/bin/python3.12 -u /opt/conv.py in",
    "nice -n 10 env MODE=fast timeout 8h python conv.py",
  )

  expect converter_name(command.words().map(word => copy word)) == "conv.py"
}

expect converter_name(["/opt/my tools/7z", "x"]) == "7z"
expect converter_name(["java", "-Xmx4g", "-jar", "lib/conv.jar"]) == "conv.jar"
expect converter_name(["sh", "-c", "conv in/*.raw"]) == "conv in/*.raw"
expect converter_name(["/bin/bash"]) == "bash"
expect converter_name([]) is none

expect converter_name(["python3", "-W", "ignore", "conv.py"]) == "conv.py"
expect converter_name(["bash", "-euo", "pipefail", "conv.sh"]) == "conv.sh"
expect converter_name(["bash", "-lc", "conv in/"]) == "conv in/"
expect converter_name(["m3", "in"]) == "m3"
expect converter_name(["taskset", "-c", "0", "python3", "conv.py"]) == "conv.py"

test "a converter's name doesn't depend on its runners, their options or its arguments" {
  wrapper = each(
    "",
    "nice -10",
    "nohup ionice -c idle -n7",
    "env -u LANG -C /data MODE=fast",
    "stdbuf -o L -eL",
    "timeout -s KILL -k 1m 8h",
    "timeout --signal TERM 0.5d",
    "/usr/bin/time -vo times",
    "time -o/tmp/foo",
  )

  interpreter = each(
    "",
    "python3 -uW ignore -X utf8",
    "python -Wonce -m",
    "bash -euo pipefail +O extglob",
    "sh -ec",
    "java -Xmx4g -cp lib/* --add-opens a/b=c",
    "perl -w -I lib",
    "ruby -r json",
    "node -r esm",
    "julia -t auto --project=. -O 3",
    "octave -q --path lib",
    "Rscript --vanilla",
  )

  (program, name) = each(("conv", "conv"), ("m3", "m3"), ("/year=2026/conv", "conv"))
  words = "{wrapper} {interpreter} {program} -c fast in/".words().map(word => copy word)

  // To env itself, such a path is a variable.
  if wrapper.starts_with("env") and interpreter.is_empty() and program.has('=') { return }
  expect converter_name(words) == name
}

test "a launcher and its options change no converter's name" {
  outer = each("", "sudo -E", "nice -n 5 flock 7", "taskset ff")
  launcher = each(
    "taskset 0x3",
    "taskset -c 0-3",
    "/usr/bin/taskset -a --cpu-list 0,2,4-10:2",
    "flock -w 5 my.lock",
    "flock -xnE 9 --timeout=0.5 /run/lock/python",
    "setsid -fw",
    "sudo -u sonar",
    "sudo -Hu sonar -gstaff --chdir /data MODE=fast --",
    "sudo -i --user=sonar --group staff",
    "mpirun -np 4 --hostfile hosts",
    "mpirun --mca btl self,tcp -x PATH --bind-to core --map-by ppr:2:node --oversubscribe",
    "mpirun.openmpi -H a,b -mca pml ucx -tag-output",
    "mpiexec -n 4 -f hosts -genv MODE fast -wdir /data -l",
    "mpiexec.hydra -ppn 2 -hosts a,b -genv MODE=fast",
  )

  command = each("conv in/", "python3 -u conv.py -c 3", "./7z x", "face -n 2")
  words = command.words().map(word => copy word)
  launched = "{outer} {launcher} {command}".words().map(word => copy word)
  expect converter_name(launched) == converter_name(words)
}
