# Reviews

## 7 January 2027, at 90ee9ca
Five bugs, all seen in the built program with real processes. None is in `--brief` itself. Below, `in/`
holds four files of 20 MB, and each case begins with an empty history.

### Bugs, worst first
**1. A converter that loads each file and then computes gets times that are out by over ten times, even
when it repeats a remembered run exactly.**
- Input: Four files of 30 MB. For each, the converter reads 1 MB every 0.1 s, closes it, and sleeps 40 s.
  Do `waitup run --brief --every 10s` on it twice. The first run is remembered as 1 pass in 2m 52s.
- Right: At 43 s of the second run, a range that holds 2m 09s, or no estimate. Nothing has changed since
  the run that it learned from, and README.md says that later runs get a finishing time.
- Seen: "after 13s: 25% read, done in 9m to 36m", and "after 43s: 25% read, done in 31m to 2h 15m".
  At 1m 23s it was still out: "3m to 4m 40s", with 1m 29s left.
- Overnight, as a trace: 20 files of 2 GB, each read in 10 s and followed by 20 minutes of silence, 6h 43m
  in all. The second replay says "after 20m: 5% read, done in 5d 17h to 8d 20h", and 461 of its 1,154
  ranges miss the end.
- It errs early too. Attached to the small case at 42 s with `--passes 1`, it said "in 8s to 27s" with
  2m 02s left.

**2. A converter that waitup saw killed is reported as running, and the record never shows its failure.**
- Input: `waitup run --background --passes 1 in python3 pool.py`, which reads the files in a
  `ProcessPoolExecutor(2)` and gets SIGKILL after 5 s, as from a shortage of memory. Python's workers then
  wait for ever. Look with `status 1`, and then `stop 1`.
- Right: Say that it was killed. NOTES.md lets the watch last while workers do, but waitup has the exit
  status, and whether to wait up is the whole question. In the foreground, Ctrl-C does print "It was killed
  by signal 9."
- Seen: At 8 s, "Finish in 6s to 10s". At 88 s, "pool.py has run for 1m 28s", 100% read, exit code 3, and
  no word of the kill. After `stop`, "pool.py was last seen running after 1m 29s, and isn't being watched",
  with advice to attach to an idle worker. `status 1 --brief` says the same, and exits with 4.

**3. Other reading before an attach is remembered as extra passes.**
- Input: The converter reads a grid of 160 MB outside `in/` at once, and then makes one steady pass over
  `in/` in 40 s. Attach after 5 s, in the first file. Then `run` the same command.
- Right: 1 pass, or a doubt, and nothing remembered. Rule 8 says that other reading is never an extra pass,
  and lets a run teach one only if it has no usable offsets. Here they were followed through all four files.
- Seen: "Pass about 3", and "Remembered: about 3 passes over 80.0 MB in 40s". The next run said "1 of 3, as
  in 1 earlier run", and "in 1m 20s to 2m" with 17 s left. In a trace, `--passes 1` didn't stop it being
  remembered as 3.

**4. A converter that reads its files from back to front is never told that offsets reveal nothing, and
may get a time that's far out.**
- Input: `run --passes 1` over `in/`. The converter takes each file's 500 kB blocks from last to first, and
  reads each block forward in ten reads, 0.05 s apart. It takes 80 s.
- Right: Follow it, or say that offsets reveal nothing and go by the count of bytes read (SPEC.md, rule 5).
- Seen: At 1m 13s, "5% of 1 pass" and "Finish in 9m to 16m", with 91% read and 7 s left. No report had a
  note. With one read of 200 kB every 0.1 s, each report said "There's no progress to measure yet", again
  with no note. Neither run was remembered.

**5. `status` gives finishing times in the watcher's time zone, beside other times in the looker's.**
- Input: `TZ=UTC0 waitup run --background --passes 1 in CONVERTER`, for one that takes five minutes. After
  20 s, `TZ=Asia/Tokyo waitup status 1`, where it's 14:47.
- Right: "between 14:50 and 14:55". NOTES.md says that a record gives "times in the zone of whoever looks".
- Seen: "begun 7 Jan 14:46", and then "Finish in 3m 40s to 7m 20s, between 05:50 and 05:55". No zone is named.

### For the owner to decide
README.md or NOTES.md names each of these gaps. I tried them, and each could hurt.
- **A link to a folder, inside the input, isn't protected.** With `in/july` a link to another disk,
  `--record in/july/f6.raw` replaced that 20 MB recording with a trace, and `--watches in/july/w` kept records
  there. Should a path that's written as being in the input be refused (rules 1 and 15)?
- **Such a link is left out with no warning.** With six of eight files behind it, `--passes 1` said "Finish
  within 1s" at 8 s of 32. Should the watch say what it left out?
- **An attached run that fails between passes is remembered.** A two-pass converter exited with 1 after its
  first. It was remembered as "about 1 pass", though I gave `--passes 2`. The next run said "done in 2s to 4s"
  with 19 s left. Should a run that ends short of the passes that you gave teach anything (rule 6)?
- **A converter that detaches is a success while it's still running.** After `run --background in setsid
  CONVERTER`, `status N --brief` said only "finished after 0s." and exited with 0. The warning is the second
  closing line, which the brief form drops. `setsid` is among the launchers that README.md lists.

### Tried, with nothing found
- Brief against full reports at 23,616 moments of about 30 made-up converters: the same figures and histories.
- Those converters' passes: reversed order, batches, merges, files held open, hops to headers and trailers,
  overlaps, stripes and small files. Also 12,000 random traces, with no panic.
- 20,000 files, 20,000 kinds of file, and 256 workers in one file: 2 s at most for a replay.
- 30 background watches at once, a watcher killed under a follower, `nohup`, and SIGCHLD ignored.
- Odd arguments and file names, some not UTF-8, and a converter's signals, limits and descriptors.
- A history that's cut short, another program's or linked, a damaged record, a trace that stops early, an input
  reached through a link, and `--log` or `--record` on a pipe or standard output.

Not tried: a real reboot or logout, another user's process, NFS, and redrawing on a terminal.
