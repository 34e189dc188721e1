#!/usr/bin/env python3
# Pastes "To watch it again" into a shell in another folder, and checks that it's the same watch.
import concurrent.futures
import json
import os
import subprocess
import sys

from helpers import PROGRAM, make_inputs, state_in

os.mkdir("bin")
os.symlink(PROGRAM, "bin/waitup")
os.environ["PATH"] = os.path.abspath("bin") + ":" + os.environ["PATH"]

# It reads its input once, in 8 seconds, after its second watch has begun. Then it waits to be seen
# at the end, since an attached run has to look complete.
CONVERTER = """
import os, sys, time
with open(sys.argv[1] + "/a.raw", "rb", buffering=0) as file:
    for _ in range(600):
        if not os.path.exists("go"):
            time.sleep(0.1)
    while file.read(100_000):
        time.sleep(0.1)
    time.sleep(2)
"""


def check(case):
    number, (odd, given, is_background) = case
    home = os.path.abspath(f"case{number}")
    folder = f"./{odd}in"
    make_inputs("a", 8_000_000, f"{home}/{folder}")
    os.mkdir(f"{home}/elsewhere")
    with open(f"{home}/conv.py", "w") as file:
        file.write(CONVERTER)
    os.utime(f"{home}/{folder}/a.raw", (0, 0))

    values = {"name": f"{odd}job", "passes": "1", "history": f"./{odd}h", "watches": f"elsewhere/../{odd}w"}
    options = [f"--{option}={values[option]}" for option in given]
    records = [word for word in options if word.startswith("--watches")]
    here = {"cwd": home, "env": {**os.environ, **state_in(home)}}
    words = ["waitup", "run", *options, *["--background"] * is_background, folder, sys.executable, "conv.py", folder]
    first = subprocess.Popen(words, stdout=subprocess.PIPE, bufsize=0, **here)
    first.stdout.readline()
    if is_background:
        first.wait()
        output = subprocess.check_output(["waitup", "stop", "1", *records], **here)
    else:
        first.terminate()
        output = first.communicate()[0]

    command = output.split(b"To watch it again: ")[1].rstrip() + b" --every 1s"
    again = subprocess.Popen(["sh", "-c", command], stdout=subprocess.PIPE, bufsize=0, env=here["env"], cwd=f"{home}/elsewhere")
    again.stdout.readline()
    open(f"{home}/go", "w").close()
    output = again.communicate(timeout=60)[0].decode(errors="replace")

    assert again.returncode == 0 and "Remembered" in output, (command, output)
    history = values["history"] if "history" in given else "state/waitup/history.json"
    name = values["name"] if "name" in given else "conv.py"
    assert list(json.load(open(f"{home}/{history}"))["converters"]) == [name], command
    assert ("as you gave" in output) == ("passes" in given), (command, output)
    assert subprocess.run(["waitup", "status", "2", *records], capture_output=True, **here).returncode == 4, command
    assert os.listdir(f"{home}/elsewhere") == [], command


ALL = ["name", "passes", "history", "watches"]
cases = [("", given) for given in [[], *[[option] for option in ALL]]]
cases += [(odd, ALL) for odd in ["", "-", "it's \"$HOME\" * é;\n"]]
cases += [("\udcff%\t", ["history", "watches"])]  # This isn't UTF-8.
cases = [(*case, is_background) for case in cases for is_background in [False, True]]
with concurrent.futures.ThreadPoolExecutor(len(cases)) as pool:
    list(pool.map(check, enumerate(cases)))
