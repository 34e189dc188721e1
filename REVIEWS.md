# Reviews
Bugs 1, 2, 6, 7 and 12 have been fixed since, and linked folders are now protected. The rest are open. A quick
retry by pread is still not called stalled, as NOTES.md says.

## 7 January 2027, at 90ee9ca
Five bugs, all seen in the built program with real processes. None is in `--brief` itself. Below, `in/`
holds four files of 20 MB, and each case begins with an empty history.

### Bugs, worst first
**1. A converter that loads each file and then computes gets times that are out by over ten times, even
when it repeats a remembered run exactly.**
- Input: Four files of 30 MB. For each, the converter reads 1 MB every 0.1 s, closes it, and sleeps 40 s.
  Do `waitup run --brief --every 10s` on it twice. The first run is remembered as 1 pass in 2m 52s.
- Right: At 43 s of the second run, a range that holds 2m 09s, or no estimate. Nothing has changed since
  the run that it learned from, and README.md says that later runs get a finishing time.
- Seen: "after 13s: 25% read, done in 9m to 36m", and "after 43s: 25% read, done in 31m to 2h 15m".
  At 1m 23s it was still out: "3m to 4m 40s", with 1m 29s left.
- Overnight, as a trace: 20 files of 2 GB, each read in 10 s and followed by 20 minutes of silence, 6h 43m
  in all. The second replay says "after 20m: 5% read, done in 5d 17h to 8d 20h", and 461 of its 1,154
  ranges miss the end.
- It errs early too. Attached to the small case at 42 s with `--passes 1`, it said "in 8s to 27s" with
  2m 02s left.

**2. A converter that waitup saw killed is reported as running, and the record never shows its failure.**
- Input: `waitup run --background --passes 1 in python3 pool.py`, which reads the files in a
  `ProcessPoolExecutor(2)` and gets SIGKILL after 5 s, as from a shortage of memory. Python's workers then
  wait for ever. Look with `status 1`, and then `stop 1`.
- Right: Say that it was killed. NOTES.md lets the watch last while workers do, but waitup has the exit
  status, and whether to wait up is the whole question. In the foreground, Ctrl-C does print "It was killed
  by signal 9."
- Seen: At 8 s, "Finish in 6s to 10s". At 88 s, "pool.py has run for 1m 28s", 100% read, exit code 3, and
  no word of the kill. After `stop`, "pool.py was last seen running after 1m 29s, and isn't being watched",
  with advice to attach to an idle worker. `status 1 --brief` says the same, and exits with 4.

**3. Other reading before an attach is remembered as extra passes.**
- Input: The converter reads a grid of 160 MB outside `in/` at once, and then makes one steady pass over
  `in/` in 40 s. Attach after 5 s, in the first file. Then `run` the same command.
- Right: 1 pass, or a doubt, and nothing remembered. Rule 8 says that other reading is never an extra pass,
  and lets a run teach one only if it has no usable offsets. Here they were followed through all four files.
- Seen: "Pass about 3", and "Remembered: about 3 passes over 80.0 MB in 40s". The next run said "1 of 3, as
  in 1 earlier run", and "in 1m 20s to 2m" with 17 s left. In a trace, `--passes 1` didn't stop it being
  remembered as 3.

**4. A converter that reads its files from back to front is never told that offsets reveal nothing, and
may get a time that's far out.**
- Input: `run --passes 1` over `in/`. The converter takes each file's 500 kB blocks from last to first, and
  reads each block forward in ten reads, 0.05 s apart. It takes 80 s.
- Right: Follow it, or say that offsets reveal nothing and go by the count of bytes read (SPEC.md, rule 5).
- Seen: At 1m 13s, "5% of 1 pass" and "Finish in 9m to 16m", with 91% read and 7 s left. No report had a
  note. With one read of 200 kB every 0.1 s, each report said "There's no progress to measure yet", again
  with no note. Neither run was remembered.

**5. `status` gives finishing times in the watcher's time zone, beside other times in the looker's.**
- Input: `TZ=UTC0 waitup run --background --passes 1 in CONVERTER`, for one that takes five minutes. After
  20 s, `TZ=Asia/Tokyo waitup status 1`, where it's 14:47.
- Right: "between 14:50 and 14:55". NOTES.md says that a record gives "times in the zone of whoever looks".
- Seen: "begun 7 Jan 14:46", and then "Finish in 3m 40s to 7m 20s, between 05:50 and 05:55". No zone is named.

### For the owner to decide
README.md or NOTES.md names each of these gaps. I tried them, and each could hurt.
- **A link to a folder, inside the input, isn't protected.** With `in/july` a link to another disk,
  `--record in/july/f6.raw` replaced that 20 MB recording with a trace, and `--watches in/july/w` kept records
  there. Should a path that's written as being in the input be refused (rules 1 and 15)?
- **Such a link is left out with no warning.** With six of eight files behind it, `--passes 1` said "Finish
  within 1s" at 8 s of 32. Should the watch say what it left out?
- **An attached run that fails between passes is remembered.** A two-pass converter exited with 1 after its
  first. It was remembered as "about 1 pass", though I gave `--passes 2`. The next run said "done in 2s to 4s"
  with 19 s left. Should a run that ends short of the passes that you gave teach anything (rule 6)?
- **A converter that detaches is a success while it's still running.** After `run --background in setsid
  CONVERTER`, `status N --brief` said only "finished after 0s." and exited with 0. The warning is the second
  closing line, which the brief form drops. `setsid` is among the launchers that README.md lists.

### Tried, with nothing found
- Brief against full reports at 23,616 moments of about 30 made-up converters: the same figures and histories.
- Those converters' passes: reversed order, batches, merges, files held open, hops to headers and trailers,
  overlaps, stripes and small files. Also 12,000 random traces, with no panic.
- 20,000 files, 20,000 kinds of file, and 256 workers in one file: 2 s at most for a replay.
- 30 background watches at once, a watcher killed under a follower, `nohup`, and SIGCHLD ignored.
- Odd arguments and file names, some not UTF-8, and a converter's signals, limits and descriptors.
- A history that's cut short, another program's or linked, a damaged record, a trace that stops early, an input
  reached through a link, and `--log` or `--record` on a pipe or standard output.

Not tried: a real reboot or logout, another user's process, NFS, and redrawing on a terminal.

## 7 January 2027, a second review, at 8e91b6a
This looked where the first didn't: converters that get stuck, what one run teaches a different one, more ways
to attach, and a real terminal. Eleven more bugs, all seen in the built program with real processes. The five
above are still open. Each case begins with an empty history. Unless it says otherwise, files are 20 MiB and
the converter reads them in order at 4 MB/s.

### Bugs, worst first
**6. A stuck converter is said to be about to finish, for as long as it's stuck.**
- Input: `run --passes 1` over four files. Halfway through the third, the converter retries a bad record
  without end: it seeks back to the same offset and reads 12 kB. Or it reads nothing at all, and only waits:
  a script does `exec 3<in/f1.raw`, reads half, and then runs `until [ -e go ]; do sleep 5; done`.
- Right: No estimate after a minute with no progress (NOTES.md). One that just sleeps does get "finish unknown,
  no progress for 1m". This is the case in which she most needs to be told not to wait up.
- Seen: "61% read, done within 11s" in every report from 33 s to 3m 03s. Rereading the header every 5 s did
  much the same. For the script, `status 1` said "Finish within 28s" with no note, after nearly 3 minutes stuck.
- Overnight, as a trace: after ten hours on one record, "92% read, done within 8m". It was never called stalled.

**7. After a trial on one file, a whole run's times are far out, right up to its end.**
- Input: The converter reads at 8 MB/s, and then takes 10 s to close, whatever the input. `run` it on a folder
  of one file, and then on a folder of 40.
- Right: A range that holds the end, or no estimate. Its pace never changed, and a trial is how most people begin.
- Seen: "88% read, done in 5m 30s to 8m 20s" with 22 s left, and "100% read, done in 5m 10s to 7m 30s" with 7 s
  left. Every range missed.
- As a trace, with 500 files of 20 s each and a minute to close: "100% read, done in 7h 05m to 9h 45m", with
  45 s left.

**8. A pause in one run is expected of the next, whose times are then too late and too early.**
- Input: `run` over eight files. At 21 s, stop the converter (not the watcher) with SIGSTOP for 150 s, and let it
  finish. waitup remembers it. Then `run` it again, undisturbed, which takes 42 s.
- Right: A range that holds the end, as `--passes 1` with no history gives for such a steady converter.
- Seen: At 19 s, "done in 2m 20s to 3m 40s". Two seconds later, "49% read, done within 7s", and then "within 4s"
  with 19 s left. As a trace, after a run with a pause of 8 hours: "53% read, done in 1m to 5m" with 47m left.

**9. After an attach, one pass is remembered as several, though the converter read nothing but its input.**
- Input A: The converter removes each of eight files once it's read, or moves it to `done/`. Attach at 32 s of 42.
- Input B: It takes six files in turn, five times round. Each time it opens one, seeks to the next fifth, reads
  that in 2.6 s and closes it. Attach at 40 s of 77. Under `run`, this one is followed correctly.
- Right: 1 pass, or a doubt and nothing remembered (rules 3 and 8). No byte was read twice. Unlike bug 3, there's
  no other reading.
- Seen, for A: "about 4 of an unknown number, more than the 1 you gave", and "Remembered: about 4 passes over
  41.9 MB". The next run said "1 of 4, as in 1 earlier run", and "in 1m 50s to 2m 50s" with 9 s left.
- Seen, for B: Pass "about 3", and later "about 2", and then "Remembered: about 2 passes".

**10. Attaching by a thread's ID says that the converter ended, and remembers it, while it's still running.**
- Input: A converter makes two passes over four files, each in a thread of its own. At 2 s, attach to the
  busy thread's ID, which `top -H` lists under PID.
- Right: Watch its process, or refuse. README.md says that no run is saved if the watch ends while the converter
  is running.
- Seen: "conv.py ended after 21s" and "Remembered: about 1 pass", with the process alive and 21 s to go. The record
  says that it ended. The next run said "done in 6s to 10s" with 29 s left.

**11. Attached to a known converter whose first pass reads only part of each file, the range never nears the end.**
- Input: Pass 1 reads the first 30% of each of twelve files, and pass 2 reads them whole, in 82 s. `run` it once,
  which is remembered as 2 passes. Start it again, and attach at 30 s.
- Right: A range that holds the end, since it repeats the remembered run exactly, or else no estimate.
- Seen: "58% read, done in 43s to 1m 20s" with 9 s left. As a trace of 2 hours, 48 of 49 ranges missed, and the
  last was "done in 58m to 1h 33m" with a minute left. A second `run` of that trace had no misses.

**12. The command that it gives for watching again loses `--name`, so two jobs' runs are mixed.**
- Input: `run` conv.py for one pass over four files. Then `run --background --name twopass --passes 2` with
  arguments that make two. `stop` it, and run the "To watch it again" command, adding only `--brief --every 5s`.
- Right: It's still twopass. README.md gives `--name` as the way to keep such runs apart.
- Seen: "conv.py after 17s: 83% read, done in 2s to 5s", with 25 s left. The two-pass run was then filed under
  conv.py, and twopass learned nothing.

**13. All scripts under awk are one converter.**
- Input: `run in awk -f one.awk in/*`, which makes one pass, and then `awk -f three.awk in/*`, which makes three.
- Right: No finishing time for a converter that it has never seen (rule 5). README.md says that one is known by
  "its script under an interpreter". It lists the launchers that it knows, but puts no limit on interpreters.
- Seen: "awk after 8s: 78% read, done in 1s to 3s", with 23 s left. `history` lists both runs under "awk".

**14. A file that's read once, starting from its middle, counts as two passes.**
- Input: `run --passes 1` over four files. The converter reads each one's second half and then its first, as for
  a recording that has wrapped round.
- Right: 1 pass, since no byte is read again.
- Seen: "more than the 1 you gave", no finishing time from the second file on, and "Remembered: 2 passes".

**15. A watcher that was suspended gives its own waking as the converter's end.**
- Input: `run` a converter that takes 10 s. Stop the watcher with SIGSTOP at 5 s, and resume it 70 s later.
- Right: Say that the end wasn't seen, or that it came between those times. It knows that it missed something.
- Seen: "finished after 1m 15s", in the record too, where "It ended on" is also the time of waking.

**16. On a terminal, a warning is erased within a second.**
- Input: In tmux, `run --record t/t.jsonl`, and remove `t/` after 6 s.
- Right: "waitup: the trace stops here" stays on the screen, as it's only said once.
- Seen: The next redraw wiped it, and left an old title, "conv.py has run for 5s", above the report. Nothing on
  the screen then said that the trace had stopped.

### For the owner to decide
NOTES.md names each of these gaps. I tried them, and each could hurt.
- **Recordings that arrive after the converter starts are left out with no warning.** A script made six of eight
  files and then converted them all. Attached to once all eight were there, waitup said "Finish within 2s" with
  33 s left, and then "It has read all that was expected". Files added just after a `run` begins do the same.
  Should it say how much it left out, or that the converter has such a file open?
- **A known converter's new kind of file is left out with no warning until one is opened.** It had read .all
  files, and the folder now also held six .kmall. "Finish within 2s" came with over 30 s left, and no note.
- **Names such as `sonar.2026-07-10` make each file a kind of its own.** Over 20 of them, a brief line said
  "99% read" at 8 s of 53. The range held, but only the full report has the note that there may be more.
- **A time from earlier runs alone ignores `--passes`.** An mmap converter was run with `--passes 1`, and then
  with `--passes 4`. That said "done within 6s, going by earlier runs" with a minute left. Should it give a time
  when the earlier run's passes aren't known to match (rule 5)?

### Tried, with nothing found
- Real tools: `tar | xz`, `xargs -P2 xz`, `sha256sum` and then `cat | bzip2`, an attach to `xz` as it replaces its
  inputs, `dd` on a descriptor shared with its shell, and waitup watching waitup.
- 300,000 files with 2,000 open at once, and 200 workers: about 5 s of processor time in all for a 26 s watch.
- Repeated runs, as traces, with a long start, a long close, unequal passes, pread, and 70 passes.
- Names that differ only in a byte that isn't UTF-8, a device as the trace or history, and closed standard streams.
- A converter whose first thread exits isn't followed, but waitup says that offsets reveal nothing.

Not tried: a real reboot or logout, another user's process, and NFS.
