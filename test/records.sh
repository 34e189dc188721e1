#!/bin/sh
# Checks the records that foreground watches leave, and where they may be kept.
set -eu
. "$(dirname "$0")/helpers.sh"
make_inputs 1
date='[0-9]{1,2} [A-Z][a-z]{2} [0-9]{2}:[0-9]{2}'

# What's refused makes nothing, or takes no number.
ln -s in/new astray
ln -s in alias
for folder in in in/w alias/w/x astray; do
  exits_with 2 "$PROGRAM" run --watches $folder in touch started
  has err "$folder.* in the input folder"
  exits_with 2 timeout 20 "$PROGRAM" attach --watches $folder in $$
done
exits_with 0 "$PROGRAM" status
[ "$(ls in)" = line-1.raw ]
for file in started state; do [ ! -e $file ]; done
exits_with 2 "$PROGRAM" run in no-such-converter
exits_with 0 "$PROGRAM" replay "$(dirname "$0")/../examples/two-passes.jsonl"
[ "$("$PROGRAM" status)" = "No watches." ]

exits_with 3 "$PROGRAM" run --log conv.log in sh -c 'exit 3'
closing=$(tail -n +3 out)
exits_with 1 "$PROGRAM" status 1
has out "^Watch 1: $(pwd -P)/in, process [0-9]+, begun $date$"
[ "$(sed '1d;$d' out)" = "$closing" ]
has out "^It ended on $date\.$"

exits_with 137 "$PROGRAM" run in sh -c 'kill -9 $$'
exits_with 1 "$PROGRAM" status 2
has out 'killed by signal 9'

# This converter takes its input away at once.
exits_with 0 "$PROGRAM" run in mv in moved
exits_with 0 "$PROGRAM" status 3
has out '^Not remembered'
mv moved in

# With nowhere to keep a record, a watch warns and goes on.
for words in "--watches conv.log" "--watches conv.log/w"; do
  exits_with 0 "$PROGRAM" run $words in true
  has err 'going on without a record'
  has out 'true finished'
done
exits_with 0 env -u HOME -u XDG_STATE_HOME "$PROGRAM" run --log conv.log --history h in true
has err 'going on without a record.*HOME'
exits_with 0 "$PROGRAM" run . true
has err 'going on without a record.*in the input folder'
exits_with 2 "$PROGRAM" run --background . touch started
has err 'needs a record.*in the input folder'
[ ! -e started ]
exits_with 2 "$PROGRAM" status 4
