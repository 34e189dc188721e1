#!/usr/bin/env python3
# Starts watches in the background, and checks what they hold, see, learn and refuse.
import json
import os
import pty
import re
import select
import signal
import socket
import subprocess
import sys
import time
from datetime import datetime

from helpers import CONVERTER, PROGRAM, make_inputs, waitup

make_inputs("ab", 30_000_000)


def start(command, *words, **options):
    code, output, errors = waitup(command, "--background", *words, **options)
    found = re.search(r"^Watching in the background. To look in: waitup status (\d+)\n\Z", output, re.M)
    assert (code, errors) == (0, "") and found, (code, output, errors)
    return found[1]


# A converter that waits for the file `go`, for half a minute at most.
def gated(go, ending):
    return ["sh", "-c", f"for _ in $(seq 300); do [ -e {go} ] && break; sleep 0.1; done; {ending}"]


def watcher_of(number):
    converter = re.search(r"process (\d+),", waitup("status", number)[1])[1]
    return int(open(f"/proc/{converter}/stat").read().rsplit(")")[1].split()[1])


# It refuses just what a foreground watch does, and takes no number for that.
for command, *words in [
    ["run", "in"],
    ["run", "missing", "true"],
    ["run", "in", "no-such-converter"],
    ["run", "in", "--log", "log", "true"],
    ["run", "--log", "in/log", "in", "touch", "started"],
    ["run", "--log", "nope/log", "in", "touch", "started"],
    ["run", "--history", "nope/h", "in", "touch", "started"],
    ["run", "--watches", "in/w", "--history", "live.json", "--log", "conv.log", "in", "touch", "started"],
    ["attach", "in", "99999999"],
]:
    refusal = waitup(command, *words)
    assert refusal[:2] == (2, "") and waitup(command, "--background", *words) == refusal, words

code, output, errors = waitup("run", "--background", "--watches", PROGRAM, "in", "touch", "started")
assert (code, output) == (2, "") and "needs a record" in errors, errors
assert not any(os.path.exists(file) for file in ["started", "in/w", "conv.log"])

# It returns while the converter runs, and sees it fail.
options = ["--history", "live.json", "--log", "conv.log", "--name", "conv"]
assert start("run", *options, "in", *gated("fail", "exit 3")) == "1"
assert waitup("status", "1")[0] == 3
open("fail", "w").close()
code, output, _ = waitup("status", "1", "--follow")
assert code == 1 and re.search(
    r"^Watch 1: /.*/in, process \d+, begun .*\nconv failed after \d+s\.\n"
    r"Its exit code was 3\. Its output is in conv\.log\nIt ended on .*\n\Z",
    output,
    re.M,
), output
assert not os.path.exists("live.json")

# It outlives a logout, holds no terminal, and learns.
shell, terminal = pty.fork()
if shell == 0:
    words = [PROGRAM, "run", "--background", "in", *CONVERTER, "in", "plain", "2"]
    os.execvp("sh", ["sh", "-c", '"$@"; sleep 30', "sh", *words])
shown = b""
while b"waitup status 2" not in shown:
    shown += os.read(terminal, 1000)
descriptors = f"/proc/{watcher_of('2')}/fd"
held = subprocess.run(["ls", "-l", descriptors], capture_output=True, text=True).stdout
assert "/lock" in held and not re.search("pts|pipe", held), held
os.killpg(shell, signal.SIGHUP)
os.close(terminal)
code, output, _ = waitup("status", "2", "--follow", "--every", "1s")
assert code == 0 and "Pass    2 of" in output and "Remembered: 2 passes over 60.0 MB" in output, output

# The converter gets what it would in the foreground, and the watch keeps none of that.
describe = "env | sort; umask; ulimit -a; grep ^Sig[BI] /proc/$$/status; ls /proc/$$/fd; echo \"$0\""
converter = ["in", "sh", "-c", describe, b"not \xff UTF-8"]
(pipe_out, pipe_in), (ours, theirs) = os.pipe(), socket.socketpair()
given = [pipe_in, theirs.fileno()]
waitup("run", "--log", "foreground", *converter, pass_fds=given)
waitup("status", start("run", "--log", "background", *converter, pass_fds=given), "--follow")
assert open("foreground", "rb").read() == open("background", "rb").read()

closes = f"import os, sys; os.close({pipe_in}); os.execvp('bash', ['bash'] + sys.argv[2:])"
speaks = gated("speak", f"echo hello >&{theirs.fileno()}")
number = start("run", "in", sys.executable, "-c", closes, *speaks, pass_fds=given)
os.close(pipe_in)
assert select.select([pipe_out], [], [], 20)[0] and waitup("status", number)[0] == 3
open("speak", "w").close()
assert waitup("status", number, "--follow")[0] == 0 and ours.recv(100) == b"hello\n"

# A killed watcher gives no forecast, and its converter can be attached to again.
number = start("run", "in", *gated("finish", "true"))
pid = re.search(r"process (\d+),", waitup("status", number)[1])[1]
refusal = waitup("attach", "--background", "in", pid)
assert refusal[0] == 2 and f"watch {number} " in refusal[2], refusal
os.kill(watcher_of(number), signal.SIGKILL)
code, output, _ = waitup("status", number, "--follow")
assert code == 4 and output.endswith(f"waitup attach {os.path.realpath('in')} {pid}\n"), output
number = start("attach", "--brief", "in", pid)
assert "has run for" in waitup("status", number)[1]
open("finish", "w").close()
code, output, _ = waitup("status", number, "--follow")
assert code == 4 and "Whether it succeeded can't be seen" in output, output

# A watch that's stopped ends as at Ctrl-C, and its converter runs on.
number = start("run", "--record", "trace", "in", *gated("end", "touch ended"))
pid = re.search(r"process (\d+),", waitup("status", number)[1])[1]
code, output, _ = waitup("stop", number)
assert code == 0 and output.endswith(f"/in {pid}\n") and waitup("status", number) == (4, output, "")
assert "still_running" in open("trace").readlines()[-1]
assert waitup("stop", number)[0] == 2
open("end", "w").close()
for _ in range(200):
    if not os.path.exists("ended"):
        time.sleep(0.1)
assert os.path.exists("ended")

# Watches that start together get a number each, and are all kept while they run.
words = [PROGRAM, "run", "--background", "--watches", "many", "--name", "conv", "in", *gated("all", "true")]
starters = [subprocess.Popen(words, stdout=subprocess.PIPE, text=True) for _ in range(14)]
assert sorted(int(each.communicate()[0].split()[-1]) for each in starters) == list(range(1, 15))
assert waitup("status", "--watches", "many")[1].count("has run for") == 14
lines = waitup("status", "--brief", "--watches", "many")[1].splitlines()
assert [line.split(" after ")[0] for line in lines] == [f"{n}: conv" for n in range(1, 15)], lines
open("all", "w").close()
while "has run for" in waitup("status", "--watches", "many")[1]:
    time.sleep(0.2)
ends = {n: json.load(open(f"many/{n}.watch/record.json"))["written"] for n in range(1, 15)}
last = sorted(ends, key=lambda n: (datetime.fromisoformat(ends[n].replace("Z", "+00:00")), n))[4:]
assert re.findall(r"Watch (\d+)", waitup("status", "--watches", "many")[1]) == [str(n) for n in sorted(last)]
