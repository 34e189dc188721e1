#!/bin/sh
# Checks the built program's help and exit codes.
set -eu

"$PROGRAM" --help | grep -q replay

code=0
"$PROGRAM" replay missing 2> err || code=$?
[ "$code" = 2 ]
grep -q 'no such file or folder' err
