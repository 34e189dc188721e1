# Shared by the scripts, which each run in an empty folder.
converter="$(dirname "$0")/converter.py"
export XDG_STATE_HOME="$PWD/state"

# Makes the folder `in`, with this many files of 30 MB.
make_inputs() {
  mkdir in
  for number in $(seq "$1"); do truncate -s 30000000 "in/line-$number.raw"; done
}

has() { grep -qE -- "$2" "$1" || { echo "expected '$2' in $1:"; cat "$1"; exit 1; }; }
lacks() { ! grep -qE -- "$2" "$1" || { echo "didn't expect '$2' in $1:"; cat "$1"; exit 1; }; }

# Runs a command with its output in `out` and `err`, and checks its exit code.
exits_with() {
  expected=$1
  shift
  code=0
  "$@" > out 2> err || code=$?
  [ "$code" = "$expected" ] || { echo "$*: exit code $code, not $expected"; cat out err; exit 1; }
}
