#!/bin/sh
# Checks the built program's help, and what it refuses.
set -eu
. "$(dirname "$0")/helpers.sh"
make_inputs 1

exits_with 0 "$PROGRAM" --help
has out attach

exits_with 2 "$PROGRAM" replay missing
has err 'no such file or folder'
exits_with 2 "$PROGRAM" attach missing $$
has err 'no such file or folder'
exits_with 2 "$PROGRAM" attach in 99999999
has err 'no process'

exits_with 2 "$PROGRAM" run in
has err 'name a converter'
exits_with 2 "$PROGRAM" run in no-such-converter
has err "can't start .*no such file"
exits_with 2 "$PROGRAM" run in --log log true
has err 'before the folder'
exits_with 2 "$PROGRAM" run --log in/line-1.raw in true
has err 'is in the input folder'

# A recording that's linked in is safe under each of its names.
echo sonar | tee soft.raw > hard.raw
ln -s ../soft.raw in/soft.raw
ln hard.raw in/hard.raw
for file in in/soft.raw soft.raw hard.raw; do
  for words in "run --log $file in echo" "run --record $file in echo" \
    "run --history $file in echo" "attach in $$ --record $file" "attach in $$ --history $file"; do
    exits_with 2 timeout 20 "$PROGRAM" $words
    has err 'is in the input folder'
    [ "$(wc -c < "$file")" = 6 ]
  done
done

# Nor can a link make a new file among the recordings.
ln -s in/new.raw lg
for words in "run --log lg in echo" "run --record lg in echo" "run --history lg in echo" \
  "attach in $$ --record lg" "attach in $$ --history lg"; do
  exits_with 2 timeout 20 "$PROGRAM" $words
  has err 'lg.* in the input folder'
  [ ! -e in/new.raw ]
done

# Recordings in a folder that the input links to are safe too.
mkdir disk
echo 'another recording' > disk/b.raw
own="--log july.log --history live.json --watches w --name conv"
exits_with 0 "$PROGRAM" run $own in ln -s ../disk in/july
exits_with 2 "$PROGRAM" run $own --record in/july/b.raw in touch started
has err in/july/b.raw
[ ! -s out ]
[ ! -e started ]
[ "$(cat disk/b.raw)" = 'another recording' ]

# That goes for each option and each spelling, and for what such a folder links to in turn.
mkdir disk/sub far
ln -s ../far disk/august
ln -s disk mount
for option in --log --record --history --watches; do
  for file in in/july/new disk/new "$PWD/disk/sub/new" mount/new in/july/../disk/new far/new; do
    for words in "run $option $file in touch started" "attach in $$ $option $file" \
      "run --background $option $file in touch started"; do
      case $words in attach*--log*) continue ;; esac  # It has no log.
      exits_with 2 timeout 20 "$PROGRAM" $words
      has err "$file"
    done
  done
done
for folder in disk in/july/new/w; do
  exits_with 2 "$PROGRAM" run --watches $folder in touch started
  has err "$folder"
done
[ "$(echo disk/* disk/sub/* far/*)" = 'disk/august disk/b.raw disk/sub disk/sub/* far/*' ]
[ ! -e started ]

# A history that could never be saved starts nothing.
exits_with 2 "$PROGRAM" run --log conv.log --history nope/h.json in touch started
has err nope/h.json
for file in started conv.log; do [ ! -e $file ]; done
[ ! -s out ]
exits_with 2 timeout 20 "$PROGRAM" attach in $$ --history nope/h.json
has err nope/h.json

exits_with 7 "$PROGRAM" run --log log in -- sh -c 'echo out; echo err >&2; exit 7'
[ "$(cat log)" = "$(printf 'out\nerr')" ]
exits_with 137 "$PROGRAM" run in sh -c 'kill -9 $$'
has out 'killed by signal 9'
exits_with 0 "$PROGRAM" run in setsid true
has out "^It wasn't seen reading the input"

# This is README.md's example.
example="$(dirname "$0")/../examples/two-passes.jsonl"
exits_with 0 "$PROGRAM" replay "$example" --every 1h --history demo.json
has out 'Remembered: 2 passes'
exits_with 0 "$PROGRAM" replay "$example" --every 1h --history demo.json
has out '2 of 2, as in 1 earlier run'

# Neither a trace nor a log may take the history's place.
for option in --record --log; do
  exits_with 2 "$PROGRAM" run --history demo.json $option ./demo.json in echo
  has err 'is where runs are remembered'
done
[ "$("$PROGRAM" history --history demo.json | grep -c '2 passes')" = 2 ]
