# waitup

waitup tells you when a silent data converter is likely to finish, so that you know whether to wait up
for it. It watches from outside, through /proc, and never disturbs the conversion. It sees how far the
converter and its workers have got in each input file, and learns from completed runs how many passes
over the input that converter makes. It runs on Linux, as the converter's user or as root.

## Try it
Build the program, and put it on your PATH.

    stet release -o out/waitup
    export PATH="$PWD/out:$PATH"

Give `waitup run` the input folder, and then the converter's own command. Here `sha256sum` stands in for
a converter, and reads four files of zeros that take up no disk space.

    cd "$(mktemp -d)"
    mkdir demo
    truncate -s 4G demo/a.raw demo/b.raw demo/c.raw demo/d.raw
    waitup run demo sha256sum demo/*.raw

On this first run, waitup can only say when the present pass will end, since another may follow. Run the
last command again, and it gives a finishing time. Your figures will depend on your machine.

    sha256sum has run for 3s
      File    a.raw, 16% of 4.3 GB
      Pass    1 of 1, as in 1 earlier run
      Read    [........................] 4% of 1 pass over 4 files (17.2 GB)
      Finish  in 57s to 1m 40s

Ctrl-C quits the watcher and leaves the converter running. A converter that `run` starts has no
standard input, and its output goes to a log whose name is printed. Before you rely on a finishing
time, read [Limits](#limits).

## Commands and options
    waitup run FOLDER COMMAND...    # start a converter, and watch it
    waitup attach FOLDER PID        # watch one that's already running
    waitup history                  # list the runs that are remembered
    waitup status                   # look in on watches, running or ended
    waitup stop NUMBER              # end a background watch
    waitup replay TRACE             # watch a run that was made up or written down

Hours into a long conversion that was attached to, a report looks like this:

    sonarconv has run for 6h 20m, in 5 processes
      File    july/line-2648.raw, 85% of 100.0 MB, and 3 more open
      Pass    about 2 of 2, as in 1 earlier run
      Read    [#############...........] 56% of 2 passes over 20,000 files (2.0 TB)
      Finish  in 7h 30m to 12h 20m, between Thu 05:30 and Thu 10:20
      Note    The work that it did before this watch began is an estimate.

With `--brief`, which `run`, `attach`, `replay` and `status` take, it's one line with the same figures:

    sonarconv after 6h 20m: 56% read, done in 7h 30m to 12h 20m

If there's no finishing time, the line says why, and gives the end of this pass if that's known. The only
note that it keeps is the one that says that offsets reveal nothing.

    sonarconv after 50s: 25% read, finish unknown, this pass ends in 2m to 3m
    sonarconv after 50s: no progress to measure yet (offsets reveal nothing)

With `run`, options go before the folder:

| Option | What it does |
|-|-|
| `--passes N` | Gives the number of passes, if you know it and waitup doesn't yet. |
| `--name NAME` | Remembers the converter by this name. |
| `--every 10m` | Prints a report this often, in place of redrawing one. |
| `--brief` | Prints each report on one line. |
| `--log FILE` | Appends the converter's output to this file, with `run`. |
| `--record FILE` | Writes the watch down as a trace, which `replay` can show again. |
| `--history FILE` | Remembers runs here, and not in history.json in $XDG_STATE_HOME/waitup or else ~/.local/state/waitup. |
| `--background` | Returns once the watch is under way, and goes on watching after a logout. |
| `--watches DIR` | Keeps the records for `status` here, and not in watches/ beside the default history. |

The history keeps each converter's last five completed runs. A converter is known by the file name of its
program, or of its script under an interpreter, whatever its options. It's found behind env, flock, ionice,
mpiexec, mpirun, nice, nohup, setsid, stdbuf, sudo, taskset, time and timeout, with their everyday options.
Use `--name` to keep runs apart if an option changes the number of passes.

Every descendant of the converter that's seen is one of its workers. If a converter that `run` started fails,
the watch ends within 5 seconds. Its workers are left alone, and a last line says how many are still running.
After exit code 0, the watch waits for them.

`run` exits with the converter's code. waitup's own failures exit with 2.

## Overnight
A watch in the background goes on after you log out, and you can look in on it from any terminal.

    waitup run --background demo sha256sum demo/*.raw    # or attach --background
    waitup status 4             # use the number that's printed as the watch begins
    waitup status 4 --follow    # show its reports until it ends
    waitup status --brief       # print one line for each record
    waitup stop 4               # end the watch, and leave the converter running

Every live watch, in the foreground too, gets the next number and keeps a record of how it stands.
Records are kept of the running watches, and of the ten others that ended last. One that was lost counts as
ending when it was last seen. In the morning, a record looks like this:

    Watch 4: /data/season, process 4242, begun 7 Jan 22:10
    sonarconv failed after 7h 20m.
    Its exit code was 3. Its output is in conv.log
    It ended on 8 Jan 05:30.

Whoever looks chooses the form, however the watch was started. With `--brief`, a record is its number and
then its brief report, its first closing line, when it was last seen, or that it's damaged. A follower's
reports have no number.

    4: sonarconv failed after 7h 20m.
    5: sonarconv after 6h 20m: 56% read, done in 7h 30m to 12h 20m

| `status N` exits with | when the record gives |
|-|-|
| 0 or 1 | the closing lines of a success or of a failure |
| 3 | the latest report of a conversion that's being watched |
| 4 | an end with no exit status, as after `attach`, or when the converter was last seen |
| 2 | nothing, since there's no such watch or its record is damaged |

A converter is only "last seen" if its watch was quit, stopped, killed or lost in a reboot, or has been
silent for a minute. Then you can attach to it again, which is refused while it's being watched. The
command that's printed for that works in any folder, and has your `--name`, `--passes`, `--history` and
`--watches`. If no record can be kept, `--background` is refused, and a foreground watch warns and goes on.

Records are never written in the input, or in a folder that it links to. A `--watches` there is refused, as
a `--log`, `--record` or `--history` is. If the input holds the default folder, as your home does, no record
can be kept until you name another. If you name one, name it to `status` and `stop` too.

## How it estimates
Four times a second, waitup takes a *sample* of two things. One is the *offset* in each open input file,
which is how far into it the converter is. The other is the kernel's *count of bytes read*, which includes
all that the converter reads from any file or pipe.

- A file's *header* is taken to be its first sixteenth, up to 64 MiB. Going back counts as a new pass only
  once the converter has read on past the header, without returning to where it left off. Once a pass over
  the folder is under way, each file that's opened belongs to it at once.
- On a converter's first run, the number of passes is unknown. You get the end of this pass, and
  what another would add. Later runs get a finishing time, which allows for slow passes and for
  work after the last read. The late end of a range also allows for each open file at its own pace.
- If a converter loads and then computes, its next run goes by the remembered run's length, and its silences
  are expected.
- Retrying one spot, hopping to a header and back, or starting children that inherit a file isn't progress.
  Such a converter is called stalled as soon as a silent one would be.
- A file is *split* if workers read separate stretches of it side by side. Their reading is added up, and the
  late end waits for the slowest. Bytes that several read side by side count once.
- Files with the same extension are one *kind*. Work that was done before `attach` is judged from the count
  of bytes read. If having read the folder's other kinds of file would explain that count with fewer passes,
  a note says that the number is in doubt. Yours, or an earlier run's, is then used if it fits either way,
  and a run that ends in that doubt isn't remembered.
- *Quick reading* is too fast for offsets to follow. Where the converter is seen going through inputs that
  fast, and the count rises to match, that's reading of the input, and it stays counted. Its speed isn't the
  pace of a slow pass that follows, and the pass is called "about". Data that goes through a pipe adds to
  the count a second time, so waitup measures that extra share and leaves it out.
- If offsets reveal nothing, waitup says so. If the converter uses pread or has tiny files, it then gives a
  *rough figure*, from the count alone. If it uses mmap, waitup goes by earlier runs and the input's size.
  Failing those, it gives no estimate.

## Replaying a trace
A trace is a watch that was written down or made up. Run this twice from the top of this project. The
second time, waitup knows the converter.

    waitup replay examples/two-passes.jsonl --every 1h --history demo.json

A replay has no history unless you name one, and keeps no record without `--watches`. A trace has a
JSON object on each line, and `#` begins a comment line. Times are seconds since the watch began.

    {"converter": "sonarconv", "inputs": [{"name": "a.raw", "size": 9000}], "joined_after": 3600}
    {"at": 0, "open": [{"pid": 7, "fd": 3, "file": "a.raw", "offset": 500}], "read": 9500}
    {"at": 60, "end": "ended"}

`joined_after` (the converter's age at an attach), `pid` and `read` (its count of bytes read) are
optional. The end is `succeeded`, `failed`, `ended` (with no exit status) or `still_running`.

## Limits
The ranges are rules of thumb, and these are the known ways in which waitup can mislead you. Numbered rules
are those that must always hold, in NOTES.md.

### Where it falls short of a rule
- **Rules 3 and 8.** After an attach, one pass can be shown and remembered as several. That happens if the
  converter removes or moves each file once it's read, or keeps coming back to read the next part of each.
  It also happens, against rule 8, if the converter read a lot outside the input before the attach. Start
  such a converter with `run`, or attach under another `--name` so that its history isn't spoiled.
- **Rule 5.** If a converter reads its files from back to front, you aren't told that offsets reveal nothing.
  You get no time, or one that's far out.
- **Rule 5.** All scripts under an interpreter or a launcher that waitup doesn't know, such as awk, share one
  history. So one can be given a finishing time from another's passes. Give each a `--name`.
- **Rule 5.** A time that goes only by earlier runs, as with mmap, ignores `--passes`. Use another `--name`
  for each number of passes.
- **Rule 6.** `attach` sees no exit status, so a run that fails at or near the end of a pass is remembered,
  even if you gave more `--passes`. Use `run` where you can.
- **Rule 6.** If you attach by a thread's ID, as `top -H` lists them, the thread's end is reported and
  remembered as the converter's. Give the ID of the process.
- **Rule 11.** A converter that detaches before the first sample, as under `setsid`, is lost, and its watch
  ends as a success while it's still running. If no input was seen open, a second closing line tells you to
  attach to it, but `status --brief` drops that line. Attach to it, or start it without detaching.
- **Rule 16.** A first look at a part of a file that the watch hasn't seen, such as the header after an attach
  or a nearby index, passes for progress. That can delay "stalled" once.

### Input that's left out
- The input is measured once, as the watch begins, and `attach` takes files that were modified since the
  converter started for its output. So recordings that arrive later are left out with no warning. Have them
  all in place before the converter starts.
- A folder that the input links to is left out with no warning. Give that folder as the input, or link to
  its files one by one.
- A kind of file that a known converter has never read is left out with no warning until one is opened. Use
  a new `--name` when you add a kind. After an attach, a later pass's range also leaves out kinds that haven't
  been opened, unless they would mean fewer passes.
- Names such as `sonar.2026-07-10` make each file a kind of its own, so the percentage is far too high. Go by
  the range, and by the full report, which has a note that there may be more.

### Ranges that can miss
- A converter that changes its pace can finish outside its range. So can one that reads some files again,
  always skips some, pauses where no remembered run did, or has workers that wait for a slow one at each file.
- Nobody can know when a file that isn't open yet will be started, so a long one that's started late can end
  after the range.
- A pause in one run, even if you suspended the converter yourself, is expected of the next. Its times are
  then too late before that point, and too early after it. Use a new `--name`, with `--passes`.
- One run can't show whether time before the first read or after the last grows with the input, so a range
  allows for it to stay the same, and to grow in proportion. This widens the range after a small trial, until
  five more runs are remembered. Give a trial its own `--name`.
- If you attach to a known converter whose first pass reads only part of each file, the range stays far too
  late, right to the end. Start it with `run`.
- A rough figure counts all that the converter reads, so it can fall once offsets are followed.
- With pread, only a slow retry can be told from reading. A converter that's stuck in a quicker one keeps its
  rough finishing time, which is the exception in rule 16.

### Passes that can be miscounted
- A file that's read once, but starting from its middle and wrapping round, counts as two passes.
- Before an attach, a kind of file is taken as read whole or not at all. So a kind that's larger than the
  converter's whole count raises no doubt, and a run that had read only part of such a kind, as one that
  resumed may have, can be remembered with too many passes. That's the exception in rule 9.
- A quick pass is missed if no sample catches it inside a file. A header doesn't count, and offset 0 has to
  be seen three times. If each file is read quickly just before it's read slowly, one such sight is enough
  for them all.
- A quick pass is also missed if the count doesn't rise by the size of the files, as with mmap, a pass that
  seeks over most of each file, or a trace with no `read`. The same goes if so many workers keep changing
  files that the count can never be compared with their offsets.
- If only the slow pass goes through a pipe, a quick pass over files that aren't taken in order of name
  may be counted short.

### Split files
- After an attach, nobody knows where each worker began in the open file. The File row then shows only what
  lies before the first worker and what they've read since, so it's too low until the next file or
  pass. The Read row and the range go by the count of bytes read, and the late end may be far out. If a worker
  had already left the only file, the run may not be remembered.
- In the first split file, a worker that's alone is taken to have read all that's before it, until
  another reads beside it. With just two descriptors there, the Read row may do so within the header for a
  sample or two.
- Offsets can't tell a short seek from reading, or one sudden spurt from a seek. The first is counted,
  and the second isn't. Nor is what workers read while the watcher was suspended.

### The watch itself
- In `status`, the times of day in the Finish row are in the watcher's time zone, and the others are in yours.
  If the two differ, go by the lengths of time.
- If the converter ends while the watcher is suspended, the time of waking is given as its end. Use
  `--background`, which Ctrl-Z doesn't reach.
- On a terminal, the next redraw erases a warning, such as that the trace has stopped. Use `--every`.
- A background watch's later warnings aren't shown anywhere. If its run can't be remembered, the record
  says so.
- A machine that kills all of a user's processes at logout, as systemd can be set to, ends the watch and
  the converter alike.
- The converter keeps any descriptors above 2 that you pass it, such as `3>out` or `<(list)`. A background
  watch closes its own copies, but such a pipe stays open while the converter has it.
- A watcher's silence is judged by the date. So `status --follow` can end with 4 if the machine sleeps or its
  clock is set.
- A script that starts `waitup attach DIR $$ | tee log` makes tee a worker, and that watch never ends by itself.

## What's proved, and what's tested
What's proved has been checked by Stet's prover for every input. What's only tested has been tried on made-up
converters and real processes. The proofs don't rule out a crash or a hang, and none says that an estimate is
accurate. The numbers are those of the rules in NOTES.md. To check it all, run `stet prove --thorough` and
then `stet test --thorough --scripts`.

**The conversion is left alone (1, 2)**
- Proved: All that waitup does to another process is to start it detached, in its own session with
  its output in a file, and to wait for it. For `--background` it starts one more in that way, but
  reads its output. It sends no signal, even for `stop`.
- Proved: `run` and `attach` open no file but /proc's accounts of processes and its boot ID, the time
  zone, waitup's log, trace and history, and what's in the folder of records.
- Proved: Before writing a log, a trace or a history that you name, or any record, they check that it's
  outside the input folder and each linked folder that was found, and isn't another name for a file that
  was found in them. That's done once, as the watch begins, and not for the default log and history.
- Finding those folders and files is only tested, and can't be done in a folder that you may not list. It's
  also only tested that a conversion gives the same result after its watcher is interrupted, hung up on or
  killed, and that a link to a missing file is refused.

**Hops and passes (3, 4)**
- Proved: A file's offsets are never taken to show another pass in its header, at a return to where
  reading left off, or at the first sample that shows a move back. A pass over the folder is only
  taken to be under way when they show one more reading. Of a split file's own pass, it's only proved
  that it doesn't rise while all that moves is in the header.
- Proved: While offsets stand still or move only in headers, a report doesn't go on to a pass that hadn't
  been reached or inferred already. The one exception is when the reading that's counted is a sixteenth of
  the folder into a later pass.
- Proved: An unsplit file that was read to its end gets exactly one more pass when it's read again.
  That takes three rising offsets or more, which begin in the first half of what was read, cover more
  than a header, and stop a header short of where it had got.
- Proved: A file that's seen to be read again is in pass 2 or later. A report that goes by offsets shows
  at least its current file's pass.
- Proved: A descriptor that now names another file is classed as newly opened, and never as moving
  back. Each move of a file's only descriptor is seen in that file.
- The exact number of the pass over a whole run is only tested. So are telling one file's passes from the
  folder's, files with several descriptors, hops in the middle of a rereading, and recognizing which
  recording a descriptor has open.

**Finishing times (5, 7, 16)**
- Proved: Progress is turned into a finishing time only if you gave, or an earlier run made, at least
  as many passes as this run is judged to need. With no number from you and no earlier run, there's no
  finishing time of any kind.
- Proved: With such a number (yours, if you gave one) there is a finishing time, if the converter
  isn't stalled, a pace has been measured, and that pace leaves from a second to three years to go.
- Proved: No range ends before an open file can at the pace that was measured for it, and its reading
  isn't said to be over. That leaves out a rereading that's still in doubt, and a converter that's judged
  to be going over the same spot.
- Proved: When offsets are judged to reveal nothing, the notes say so.
- That judgment, measuring paces, and working out the time that's left are only tested. So it's only tested
  that the range holds the true end, on made-up converters of up to 20,000 files and 16 hours. That includes
  repeats of a run that loads and then computes, and runs after a trial.
- It's only tested that going over the same spot is called stalled as soon as silence is, and that another
  pass or a large stretch that's read again isn't.

**The history (6, 9)**
- Proved: No run is saved if the converter's exit status is a failure, or if the watch ends while it or
  a worker is seen to be running. `attach` sees no exit status, so it can remember a run that failed.
- Proved: An exit code of 0 with no workers left behind is a success. That run is saved, with the passes
  that it was judged to have made, or else the watch reports a failure. This holds if the watcher wasn't
  suspended, and it counted half of the input as read, in files that make up half of it.
- Proved: An attached run teaches nothing if it's judged that other kinds of file could explain its work
  with fewer passes. The judgment is only tested.
- Proved: Saving a run adds it to what the history holds at that moment, and drops only that converter's
  runs before its last five. This is for a file as waitup wrote it, and not one that was edited by hand.
- It's only tested that this survives crashes, and watchers that finish together. The proof trusts Stet's
  library to replace the file in one step, and to take turns.
- It's only tested that a log or a trace can't name the history, and that a history in a missing folder is
  refused. The name that a converter is filed under, and what's learned from a run that was attached to or
  that skipped files, are only tested too.

**Quick reading (8)**
- Proved: Looks at headers (past offset 0) and files that are followed never start a count of quick
  reading, whatever else the converter reads. With no quick reading, a run that's followed by offsets
  from its start shows just its current file's pass.
- Proved: A stretch of quick reading stays counted once it's over, which is when offsets next follow a file.
  The total that's been seen only falls when a stretch that isn't over is revised down, when a file turns out
  to be split, or after an attach, until it's known how far the open files had got.
- It's only tested that the amount is right, that the figure holds as a report changes between the count
  and offsets, and that pipes and other reading add no pass to the run that's remembered. They do add
  one if offsets can never be followed, as rule 8 admits. So can other reading before an attach.

**Split files (10)**
- Proved: Once a file is judged to be split, the work that's counted for it is the sum of its workers'
  reading, and it's never taken to be further on than that.
- That judgment, the sum itself, its passes, and the figures in reports are only tested, on made-up
  converters of 2 to 20 workers.

**Records (1, 11 to 14)**
- Proved: `status` and its followers only show a report if the record isn't closed, it was written within
  a minute, and the watcher seems alive, because its lock can't be taken.
- Proved: `status N` exits with 0 or 1 just if the record was closed as a success or a failure. A live
  watch only records a success after an exit code of 0, which may be a launcher's if the converter detached.
  A failing exit status that it has seen is recorded as a failure, whatever workers are left. That this
  takes under 5 seconds is only tested.
- Proved: `status` changes no file, and does nothing to one but read and lock it.
- Proved: A new number is one more than the highest that was found in the folder. A record isn't removed
  if its watch was found running.
- It's only tested that the lock tells a live watcher, that a record reads back as it was written, and that
  looking in never gets in a watch's way. It's also only tested that watches which start together take
  turns, and that a background watch outlives a logout, holds nothing of yours and learns as usual.
- Which ten records are kept, telling a converter from a later process with its ID, `stop`, and the command
  to watch again are only tested too.

**Brief reports (5, 15)**
- Proved: A watch's brief line is made from its latest full report, and says that offsets reveal nothing if
  that report does. Its forecast begins with "done" just when that's a finishing time. What's proved above
  of the history and of `status` holds in either form.
- It's only tested that the line's figures are the full report's, and that the history, the record and the
  exit code are the same as without `--brief`.

Reading /proc, following workers, noticing how a converter ends, and the wording of reports are only
tested.
