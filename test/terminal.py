#!/usr/bin/env python3
# Checks that on a terminal each report erases exactly the one before it.
import fcntl
import os
import pty
import re
import struct
import subprocess
import termios

from helpers import CONVERTER, PROGRAM, make_inputs

make_inputs("abcd", 3_000_000)


# Returns what's drawn each time, on a terminal of this width.
def reports(columns, options, opening):
    master, slave = pty.openpty()
    fcntl.ioctl(slave, termios.TIOCSWINSZ, struct.pack("HHHH", 24, columns, 0, 0))
    watcher = subprocess.Popen(
        [PROGRAM, "run", *options, "in", *CONVERTER, "in", "plain", "1"],
        stdout=slave,
        env=dict(os.environ, TERM="xterm"),
    )
    assert watcher.wait() == 0
    os.set_blocking(master, False)
    output = os.read(master, 1 << 16).decode()

    parts = re.split(r"\r\x1b\[(\d+)A\x1b\[J", output[output.index(opening) :])
    assert len(parts) > 1, output
    for report, erased in zip(parts[::2], parts[1::2]):
        assert report.count("\n") == int(erased), output
        assert all(len(line) < columns for line in report.splitlines()), output
    print(parts[-1])
    return parts[:-1:2]


reports(60, [], "converter.py has run")

# A brief report is one line. If that doesn't fit, it's wrapped and not cut short.
for columns, fits in [(120, True), (30, False)]:
    for report in reports(columns, ["--brief"], "converter.py after"):
        assert (report.count("\n") == 1) == fits and "…" not in report, report
