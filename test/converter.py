# A silent converter for the scripts to watch: converter.py FOLDER STYLE PASSES [EXIT_CODE]
# It spends 1.5 seconds on each file in each pass, or 3 if it splits them, and at the end writes a
# checksum to `result`.
import mmap
import os
import sys
import time
import zlib

STEPS = 30


def convert(path, style, pause=0.05):
    checksum = 0
    with open(path, "rb", buffering=0) as file:
        block = os.path.getsize(path) // STEPS
        mapped = mmap.mmap(file.fileno(), 0, prot=mmap.PROT_READ) if style == "mmap" else None
        for step in range(STEPS):
            if style == "mmap":
                data = mapped[step * block : (step + 1) * block]
            elif style == "pread":
                data = os.pread(file.fileno(), block, step * block)
            else:
                data = file.read(block)
            checksum = zlib.crc32(data, checksum)
            time.sleep(pause)
            if style == "hops" and step == STEPS // 2:
                file.seek(0)
                for _ in range(3):
                    file.read(100)
                    time.sleep(0.25)
                file.seek((step + 1) * block)
    return checksum


def convert_in_worker(path):
    if os.fork() == 0:
        convert(path, "plain")
        os._exit(0)


def convert_quarter(path, quarter):
    if os.fork() == 0:
        size = os.path.getsize(path) // 4
        with open(path, "rb", buffering=0) as file:
            file.seek(quarter * size)
            for _ in range(STEPS):
                file.read(size // STEPS)
                time.sleep(0.1)
        os._exit(0)


folder, style, passes = sys.argv[1:4]
paths = sorted(os.path.join(folder, name) for name in os.listdir(folder))
checksums = []
if style == "skims":
    checksums += [convert(path, style, pause=0.004) for path in paths]
for _ in range(int(passes)):
    if style == "workers":
        for first in range(0, len(paths), 2):
            for path in paths[first : first + 2]:
                convert_in_worker(path)
            for path in paths[first : first + 2]:
                os.wait()
    elif style == "splits":
        for path in paths:
            for quarter in range(4):
                convert_quarter(path, quarter)
            for _ in range(4):
                os.wait()
    else:
        checksums += [convert(path, style) for path in paths]

print("done")
with open("result", "w") as result:
    print(checksums, file=result)
sys.exit(int(sys.argv[4]) if len(sys.argv) > 4 else 0)
