#!/usr/bin/env python3
# Checks that watching a conversion, and quitting the watcher in any way, leave it as it was.
import ctypes
import os
import re
import select
import signal
import subprocess
import sys
import time

from helpers import CONVERTER, PROGRAM, make_inputs

make_inputs("abcd", 3_000_000, is_random=True)


def start(folder, command):
    os.mkdir(folder)
    return subprocess.Popen(
        command,
        cwd=folder,
        stdout=subprocess.PIPE,
        text=True,
        start_new_session=True,
        preexec_fn=lambda: signal.signal(signal.SIGINT, signal.SIG_DFL),
    )


def result_in(folder):
    for _ in range(600):
        if os.path.exists(f"{folder}/result") and os.path.getsize(f"{folder}/result") > 0:
            return open(f"{folder}/result").read()
        time.sleep(0.1)
    sys.exit(f"the converter in {folder} never finished")


# Each watcher's whole process group is signaled, as a terminal would do it.
conversion = CONVERTER + ["../in", "hops", "1"]
unwatched = start("unwatched", conversion)
ways = ["SIGINT", "SIGTERM", "SIGHUP", "SIGKILL", "closed-pipe"]
watchers = {way: start(way, [PROGRAM, "run", "--every", "1s", "../in"] + conversion) for way in ways}
for way, watcher in watchers.items():
    pid = re.match(r"Started process (\d+)", watcher.stdout.readline())[1]
    if way == "closed-pipe":
        watcher.stdout.close()
    else:
        os.killpg(watcher.pid, getattr(signal, way))
    if way in ["SIGINT", "SIGTERM", "SIGHUP"]:
        assert f"waitup attach {os.path.realpath('in')} {pid}\n" in watcher.stdout.read(), way
        assert watcher.wait() == -getattr(signal, way), way

for way, watcher in watchers.items():
    assert result_in(way) == result_in("unwatched"), way
    watcher.wait()
unwatched.wait()
assert not os.path.exists("state/waitup/history.json")

# The watcher doesn't open, read or change an input, or move a descriptor's offset.
libc = ctypes.CDLL(None)
with open("in/a.raw", "rb", buffering=0) as held:
    held.seek(1234)
    holder = subprocess.Popen(["sleep", "4"], stdin=held)
    events = libc.inotify_init()
    for name in os.listdir("in"):
        assert libc.inotify_add_watch(events, f"in/{name}".encode(), 0xFFF) > 0
    output = subprocess.check_output([PROGRAM, "attach", "in", str(holder.pid)], text=True)
    assert "a.raw" in output, output
    assert holder.wait() == 0 and held.tell() == 1234
    assert select.select([events], [], [], 0)[0] == []
