# Shared by the Python scripts, which each run in an empty folder. Importing this gives waitup a
# state folder there.
import os
import subprocess
import sys

PROGRAM = os.environ["PROGRAM"]
CONVERTER = [sys.executable, os.path.join(os.path.dirname(os.path.abspath(__file__)), "converter.py")]


# The variable that keeps waitup's history, logs and records in this folder's state/.
def state_in(folder):
    return {"XDG_STATE_HOME": os.path.abspath(f"{folder}/state")}


os.environ.update(state_in("."))


# Makes a file of this size for each letter, such as a.raw. It's all zeros unless it's random.
def make_inputs(letters, size, folder="in", is_random=False):
    os.makedirs(folder, exist_ok=True)
    for letter in letters:
        with open(f"{folder}/{letter}.raw", "wb") as file:
            if is_random:
                file.write(os.urandom(size))
            else:
                file.truncate(size)


# Makes a.raw, and returns so many descriptors for it that a sample is long enough to interrupt.
def hold_input():
    make_inputs("a", 1_000_000, folder=".")
    return [os.open("a.raw", os.O_RDONLY) for _ in range(200)]


# Returns its exit code, its output and its errors.
def waitup(*words, **options):
    result = subprocess.run([PROGRAM, *words], capture_output=True, text=True, timeout=60, **options)
    return result.returncode, result.stdout, result.stderr
