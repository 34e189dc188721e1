#!/bin/sh
# Runs converters whose offsets never move.
set -eu
. "$(dirname "$0")/helpers.sh"
make_inputs 4

exits_with 0 "$PROGRAM" run --every 1s --passes 1 in python3 "$converter" in pread 1
has out 'Offsets reveal nothing'
has out 'figures are rough'
has out 'Finish +(in|within) '

exits_with 0 "$PROGRAM" run --every 1s --name mapper in python3 "$converter" in mmap 1
has out 'Offsets reveal nothing'
has out 'File +line-..raw \(30.0 MB\)'
lacks out 'Finish +(in|within) '
