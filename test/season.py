#!/usr/bin/env python3
# Replays a whole season: 20,000 files of 100 MB, read twice by four workers over 16 hours, with
# hops to headers. Then it joins the same run six hours in, and checks every finishing time.
import json
import re
import subprocess

from helpers import PROGRAM

FILES, SIZE, WORKERS, RATE = 20_000, 100_000_000, 4, 4
SAMPLES_PER_FILE = [14, 32]  # in each pass
BATCHES = FILES // WORKERS
LENGTH = BATCHES * sum(SAMPLES_PER_FILE) / RATE


def trace(joined_after):
    inputs = [{"name": f"{file}.raw", "size": SIZE} for file in range(FILES)]
    yield {"converter": "sonarconv", "inputs": inputs, "joined_after": joined_after}
    start, tick, done = joined_after or 0, 0, 0
    for samples in SAMPLES_PER_FILE:
        for first in range(0, FILES, WORKERS):
            for sample in range(samples):
                offset = SIZE * (2 * sample + 1) // (2 * samples)
                shown = 512 if tick % 11 == 0 else offset
                if tick / RATE >= start:
                    handles = [
                        {"pid": worker, "fd": 3, "file": f"{first + worker}.raw", "offset": shown}
                        for worker in range(WORKERS)
                    ]
                    yield {"at": tick / RATE - start, "open": handles, "read": done + WORKERS * offset}
                tick += 1
            done += WORKERS * SIZE
    yield {"at": LENGTH - start, "end": "ended" if joined_after else "succeeded"}


def replay(joined_after):
    command = [PROGRAM, "replay", "-", "--history", "history", "--every", "20m"]
    lines = "".join(json.dumps(entry) + "\n" for entry in trace(joined_after))
    return subprocess.check_output(command, input=lines, text=True)


def seconds(text):
    units = {"d": 86400, "h": 3600, "m": 60, "s": 1}
    return sum(int(count) * units[unit] for count, unit in re.findall(r"(\d+)([dhms])", text))


first = replay(None)
assert "Remembered: 2 passes over 2.0 TB in 15h 58m" in first, first[-500:]

second = replay(6 * 3600)
ranges = re.findall(r"has run for (.*)\n.*\n.*\n.*\n  Finish  in (.*) to (.*)", second)
assert len(ranges) > 20, second
for age, shortest, longest in ranges:
    assert seconds(shortest) <= LENGTH - seconds(age) <= seconds(longest), (age, shortest, longest)
assert "Remembered: about 2 passes" in second, second[-500:]
print(second)
