#!/bin/sh
# Runs a converter that skims every file before it converts any, and learns both passes.
set -eu
. "$(dirname "$0")/helpers.sh"
make_inputs 6

exits_with 0 "$PROGRAM" run --every 1s --passes 2 in python3 "$converter" in skims 1
has out 'Pass +(about )?2 of 2'
has out 'Read .* (8|9)[0-9]% of 2 passes'
has out 'Remembered: (about )?2 passes over 180.0 MB'
