#!/bin/sh
# Runs a converter whose workers each read a quarter of each file, twice.
set -eu
. "$(dirname "$0")/helpers.sh"
make_inputs 2

exits_with 0 "$PROGRAM" run --every 1s --passes 2 in flock -w 5 my.lock python3 "$converter" in splits 2
has out 'converter.py has run for'
has out 'line-2.raw, [1-6]?[0-9]% of 30.0 MB'
has out 'Pass +2 of 2'
lacks out 'Pass +3|Offsets reveal nothing'
has out 'Remembered: 2 passes over 60.0 MB'
