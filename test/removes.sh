#!/bin/sh
# Runs a converter that removes each recording once it's converted. On ext4 its next output gets
# that recording's inode, and it's opened for reading too, as netCDF and HDF5 files are.
set -eu
. "$(dirname "$0")/helpers.sh"
make_inputs 4

exits_with 0 "$PROGRAM" run --every 1s --name remover in python3 -c '
import glob, os, time
for path in sorted(glob.glob("in/*")):
    with open(path, "rb", 0) as file, open(path + ".nc", "w+b", 0) as output:
        while block := file.read(1_000_000):
            output.write(block)
            time.sleep(0.06)
    os.remove(path)
'
lacks out 'more open|gone back|Pass +(about )?2'
has out 'Remembered: 1 pass over 120.0 MB'
