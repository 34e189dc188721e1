#!/usr/bin/env python3
# Suspends the watcher in the middle of a sample, and checks that it soon goes on watching.
import signal
import subprocess
import time

from helpers import PROGRAM, hold_input

held = hold_input()
holder = subprocess.Popen(["sleep", "60"], pass_fds=held)
watcher = subprocess.Popen([PROGRAM, "attach", "a.raw", str(holder.pid)])


def bytes_read():
    with open(f"/proc/{watcher.pid}/io") as counts:
        return int(counts.readline().split()[1])


def wait_for_a_sample():
    resting = None
    while resting != bytes_read():
        resting = bytes_read()
        time.sleep(0.05)
    while bytes_read() < resting + 2000:
        assert watcher.poll() is None


try:
    time.sleep(1)
    wait_for_a_sample()
    watcher.send_signal(signal.SIGSTOP)
    time.sleep(3)
    watcher.send_signal(signal.SIGCONT)
    time.sleep(1)
    holder.kill()
    assert watcher.wait(timeout=15) == 0
finally:
    holder.kill()
    watcher.kill()
