#!/usr/bin/env python3
# Quits the watcher as soon as it has started a converter, which is before or during its first sample.
import os
import re
import signal
import subprocess

from helpers import PROGRAM, hold_input

held = hold_input()
for _ in range(20):
    watcher = subprocess.Popen(
        [PROGRAM, "run", "a.raw", "sleep", "60"],
        stdout=subprocess.PIPE,
        stderr=subprocess.STDOUT,
        text=True,
        pass_fds=held,
    )
    pid = re.match(r"Started process (\d+)", watcher.stdout.readline())[1]
    watcher.terminate()
    output = watcher.stdout.read()
    os.kill(int(pid), signal.SIGKILL)
    assert "waitup:" not in output and output.endswith(f"waitup attach {os.path.realpath('a.raw')} {pid}\n"), output
    assert watcher.wait() == -signal.SIGTERM
