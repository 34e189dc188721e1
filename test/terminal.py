#!/usr/bin/env python3
# Checks that on a terminal each report erases exactly the one before it.
import fcntl
import os
import pty
import re
import struct
import subprocess
import sys
import termios

os.mkdir("in")
for name in "abcd":
    with open(f"in/{name}.raw", "wb") as file:
        file.truncate(3_000_000)

master, slave = pty.openpty()
fcntl.ioctl(slave, termios.TIOCSWINSZ, struct.pack("HHHH", 24, 60, 0, 0))
converter = [sys.executable, os.path.join(os.path.dirname(__file__), "converter.py")]
watcher = subprocess.Popen(
    [os.environ["PROGRAM"], "run", "in"] + converter + ["in", "plain", "1"],
    stdout=slave,
    env=dict(os.environ, TERM="xterm", XDG_STATE_HOME=os.path.abspath("state")),
)
assert watcher.wait() == 0
os.set_blocking(master, False)
output = os.read(master, 1 << 16).decode()

parts = re.split(r"\r\x1b\[(\d+)A\x1b\[J", output[output.index("converter.py has run") :])
assert len(parts) > 1, output
for report, erased in zip(parts[::2], parts[1::2]):
    assert report.count("\n") == int(erased), output
    assert all(len(line) < 60 for line in report.splitlines()), output
print(parts[-1])
