#!/bin/sh
# Runs a converter that reuses one descriptor and hops to headers, and learns its passes.
set -eu
. "$(dirname "$0")/helpers.sh"
make_inputs 2

exits_with 0 "$PROGRAM" run --every 1s --record trace in python3 "$converter" in hops 2
has out 'Pass +1 of an unknown number'
has out 'Pass +2 of an unknown number'
lacks out 'Pass +3|Finish +(in|within)'
has out 'Remembered: 2 passes over 60.0 MB'

# Its trace replays to the same reports, apart from their clock times.
"$PROGRAM" replay trace --every 1s --history replayed > again
[ "$(grep -v Finish again)" = "$(tail -n +3 out | grep -v Finish)" ]

# This run has a finishing time, but it fails, and so isn't remembered.
exits_with 3 "$PROGRAM" run --every 1s in python3 "$converter" in hops 2 3
has out 'Pass +1 of 2, as in 1 earlier run'
has out 'Finish +in [0-9]+s to [0-9]+s'
[ "$("$PROGRAM" history | grep -c passes)" = 1 ]
