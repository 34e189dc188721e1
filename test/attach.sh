#!/bin/sh
# Joins a converter that has workers, part of the way through its first pass.
set -eu
. "$(dirname "$0")/helpers.sh"
make_inputs 8

python3 "$converter" in workers 2 > /dev/null &
pid=$!
sleep 2.5

exits_with 0 "$PROGRAM" attach in $pid --every 1s
wait $pid
has out 'converter.py has run for .*, in 3 processes'
has out 'line-..raw, [0-9]+% of 30.0 MB, and 1 more open'
has out 'about 2 of an unknown number'
has out 'before this watch began is an estimate'
has out 'Remembered: about 2 passes over 240.0 MB'
