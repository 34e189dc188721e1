#!/bin/sh
# Checks the built program's help, and what it refuses.
set -eu
. "$(dirname "$0")/helpers.sh"
make_inputs 1

exits_with 0 "$PROGRAM" --help
has out attach

exits_with 2 "$PROGRAM" replay missing
has err 'no such file or folder'
exits_with 2 "$PROGRAM" attach missing $$
has err 'no such file or folder'
exits_with 2 "$PROGRAM" attach in 99999999
has err 'no process'
