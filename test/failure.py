#!/usr/bin/env python3
# Checks that a converter's failure ends its watch, whatever workers it leaves.
import os
import re
import signal
import subprocess
import time

PROGRAM = os.environ["PROGRAM"]
os.environ["XDG_STATE_HOME"] = os.path.abspath("state")
os.mkdir("in")
with open("in/a.raw", "w") as file:
    file.write("a recording\n")


def waitup(*words):
    result = subprocess.run([PROGRAM, *words], capture_output=True, text=True, timeout=60)
    return result.returncode, result.stdout


# The converter leads a group, which its workers are still in.
def end_workers(output):
    os.killpg(int(re.search(r"process (\d+)", output)[1]), signal.SIGKILL)


began = time.monotonic()
options = ["--log", "conv.log", "--history", "live.json", "--watches", "w", "--name", "conv"]
code, output = waitup("run", *options, "in", "sh", "-c", "sleep 15 & sleep 1; exit 3")
assert time.monotonic() - began < 6, output
assert code == 3 and output.splitlines()[-3:] == [
    "conv failed after 1s.",
    "Its exit code was 3. Its output is in conv.log",
    "It left 1 worker running.",
], output
end_workers(output)
