#!/usr/bin/env python3
# Checks that a converter's failure ends its watch, whatever workers it leaves.
import concurrent.futures
import os
import re
import signal
import time

from helpers import make_inputs, waitup

make_inputs("a", 12)


# The converter leads a group, which its workers are still in.
def end_workers(output):
    os.killpg(int(re.search(r"process (\d+)", output)[1]), signal.SIGKILL)


began = time.monotonic()
options = ["--log", "conv.log", "--history", "live.json", "--watches", "w", "--name", "conv"]
code, output, _ = waitup("run", *options, "in", "sh", "-c", "sleep 15 & sleep 1; exit 3")
assert time.monotonic() - began < 6, output
assert code == 3 and output.splitlines()[-3:] == [
    "conv failed after 1s.",
    "Its exit code was 3. Its output is in conv.log",
    "It left 1 worker running.",
], output
end_workers(output)


# However it fails, and however many workers it leaves, nobody who looks in is told that it runs.
def check_failure(case):
    number, (ending, line, workers) = case
    records = ["--watches", f"w{number}"]
    script = "sleep 50 & " * workers + f"(sleep 1.5 &); sleep 1; date +%s.%N > failed{number}; {ending}"
    _, started, _ = waitup("run", "--background", *records, "--name", "sh", "--log", "log", "in", "sh", "-c", script)
    code, output, _ = waitup("status", "1", "--follow", *records)
    assert time.time() - float(open(f"failed{number}").read()) < 5, output
    left = [[], ["It left 1 worker running."], ["It left 2 workers running."]][workers]
    assert code == 1 and output.splitlines()[1:-1] == ["sh failed after 1s.", line, *left], output
    if workers > 0:
        end_workers(started)  # This fails unless they were left alone.


endings = [("exit 1", "Its exit code was 1. Its output is in log"), ("kill -9 $$", "It was killed by signal 9.")]
cases = [(*ending, workers) for ending in endings for workers in range(3)]
with concurrent.futures.ThreadPoolExecutor(len(cases)) as pool:
    list(pool.map(check_failure, enumerate(cases)))

# After a success, the watch waits for them.
code, output, _ = waitup("run", "in", "sh", "-c", "(sleep 6; touch finished) & exit 0")
assert code == 0 and os.path.exists("finished") and "It left" not in output, output
assert not os.path.exists("live.json")
