# Notes

## Rules that must always hold
README.md's Limits say where the program is known to fall short of these.

1. Watching never disturbs my conversion: it gets no signal, and my recordings aren't read or changed.
   No record, and no file that I name, is written among them, even in a linked folder or if the input
   holds the default folder of records.
2. If I quit the watcher, or it dies, my conversion runs on.
3. A quick hop back to a header is never called a new pass, and reading a file again is.
4. A descriptor that's reused for another file is never called a rewind.
5. I'm never given a finishing time that rests on a guess at the number of passes, and I'm told when
   offsets reveal nothing.
6. A run that failed, or that I stopped watching, teaches it nothing, and no run that it has learned
   from is lost to a crash or to another watcher.
7. While workers keep their pace, the late end of a range is never sooner than a file that's being
   read can end.
8. Reading that I've been shown as done isn't forgotten because the converter slowed down, and other
   reading or a look at every header is never an extra pass. The exception is what rests only on the
   count of bytes read: a rough figure may fall once offsets can be followed, and a run with no usable
   offsets teaches "about" as many passes as its count suggests.
9. A number of passes that depends on which kinds of file were read before I attached is never
   remembered. The exception is a kind that was only read in part by then, since each is taken as read
   whole or not at all.
10. A file that workers were seen to split from its opening is never shown as further on than their
    reading adds up to.
11. `status` never gives me a forecast from a watcher that has died, or a success that wasn't seen, even
    after a process ID is reused. Nor is a failure that the watcher saw ever shown as running for more
    than 5 seconds.
12. Looking in, or quitting a look, never changes a watch or what it learns.
13. A watch's number is never shared or reused, and a running watch's record is never removed.
14. A background watch outlives my logout, and holds none of my terminals or pipes open. It sees and
    learns what a foreground watch would. Its converter keeps any descriptors above 2 that I pass it, as
    in the foreground.
15. `--brief` changes only what's printed, and never what's learned or kept, or an exit code. A brief
    line's figures are those of the full report at that moment.
16. A converter that only goes over the same spot gets no finishing time once a silent one would be
    called stalled. The exception is a rough figure where offsets never move, as with pread. A retry
    there only shows as a rise in the count of bytes read, so unless it's slow it looks like reading, and
    keeps its finishing time.

## Other rules

### The input, and the files that waitup writes
- Subfolders and links to files are measured as part of the input. A single file may be given in place of
  a folder.
- A recording is still followed if it's renamed or changed, but not if it's both, or is replaced.
- For rule 1, the input includes every folder that it links to, and what those link to in turn, as the watch
  begins. Each is listed then, which takes as long as measuring it would.
- `--log` and `--record` can't name the history, and `--record` replaces its file. Neither they, `--history`
  nor `--watches` can name a link to a missing file.
- Default logs are in logs/ beside the default history, and are never removed. Those two defaults are used
  even if the input folder holds them.

### Passes
- A pass over the folder is under way once the one before it has reached nearly every file, and the
  converter has come back to a file from others and read on past its header. A file that's read again at
  once, or is more than a pass ahead of the folder, has a pass of its own.
- It takes two descriptors to show that a file is split. After one such file, a lone worker that begins
  well into another is enough. In a split file, a single step of over four times a worker's recent ones,
  and over 1/256 of the file, is a seek.
- A split file's next pass begins when more than a header's worth has been read again. If the file
  isn't finished, it takes half of what was read, since one worker may be retrying.
- Quick reading is counted up to the size of the inputs that could have gone by unseen: those of up to
  four times the largest that was glimpsed, as many times over as any one file was. Once it's a tenth
  of the work or of the folder, a note says so, and the pass and the remembered run are "about".
- What a pipe adds to the count of bytes read can't be measured until a file has been followed. So if quick
  reading through a pipe comes first, its rough figure is too high, and then falls to what was really read.

### Kinds of file
- A converter is expected to read every file with an extension that it has opened, in this run or a
  remembered one. Once it opens one that no remembered run did, the other files push out the late end
  of the range.
- Another kind can't have been read before an attach if the count of bytes read then was under nine tenths
  of its size. With no count, any can. Those that can are left out if together they're a twentieth of the
  opened kinds or less. Nor do they explain any reading that was watched.
- While other kinds put the number of passes in doubt, figures are of the kinds that it has opened, unless
  only the other explanation fits the number that I gave or that earlier runs made. A finishing time allows
  for both, unless earlier runs that fit say which kinds it reads. The end of a pass is only given for the
  kinds that it has opened.

### Ranges
- If the remembered runs differ in passes, the range covers all that this run hasn't ruled out. Runs that
  were followed by offsets from start to success take precedence over those whose passes were inferred.
- An open file's own pace only moves the late end of a range, since its worker may speed up as the
  others finish. A file has a pace once it has moved by 1 MiB or a thousandth of its size, and loses
  it after standing still for a minute and three of its usual steps. Time at its header brings its
  end no nearer. In a split file, each worker has its own pace, and is taken to read on until it meets
  another's reading or the file's end.
- Rereading counts as progress, so a retry makes the range early by its own length.
- A run has pauses if silences of 3 seconds or more make up a tenth of the time between its first and last
  reads. The next run is then taken to be as long for its size, unless it's ahead or behind by more than a
  pause. A run that an older waitup remembered only has pauses if they stand out among its 60 slices of
  work, which takes under about 60 files, and computing that's several times as long as loading.
- Time before the first read and after the last only widens a range if it came to 2.5 seconds or a twentieth
  of the earlier run. Where no progress showed, it's the time before an input was first open and after one
  last was, which older histories lack. An attached run teaches neither.
- No estimate is given that would run to over 31 years.

### Progress and stalls
- After a minute with no progress, and three times its longest earlier pause, a converter is called
  stalled and gets no estimate. Near where a remembered run paused, a silence isn't a stall until it's half
  as long again as that run's longest.
- Taking up another file is progress, and so is reading more than a header's worth again. So is steady
  movement over ground that it hasn't visited since its last progress, which may be the slow start of a pass.
- The count of bytes read isn't taken for progress while it has risen by under a hundredth of the files
  that were opened and closed. If it stops within a sixteenth of those opened, that's taken for mmap,
  and not for a stall.
- For rule 16, a retry is slow if the count rises by under 1 MiB a minute, and either by under a hundredth of
  its pace until then, or while the converter is reopening the file or passing it to children.

### What's remembered
- A run isn't remembered if it read less than half of its input, or if the watcher was suspended for
  over 2% of it. One that showed no progress is remembered only by its length, and only if it
  succeeded, lasted 10 seconds and was seen with an input open.
- A run that succeeds is only remembered with another pass if half of its files had one, or it read over a
  tenth of the folder again.
- An attached run counts as completed if it may have ended within 2% of a whole number of passes, with no
  file left half read. So a complete one that reread some files may not be remembered.
- A run that skipped some files, as one that resumes does, is remembered as a run over the rest. The
  next run isn't expected to skip them.
- A damaged history is reported and left as it is, and the watch goes on without it.
- If a completed run can't be saved, waitup exits with 2. A success is still recorded as one, and its record
  says why it wasn't remembered.

### Starting and ending a watch
- A `run`, an `attach` or a replay that's refused before its first sample takes no number and leaves no
  record. One whose `--history` is in a missing folder starts nothing, and nor does a `--background` that's
  interrupted while it measures the input.
- `attach` is only refused for a watch's converter, and not for its workers. It only knows of the watches
  in its own folder of records.
- Unless its converter is seen to fail, a watch lasts until every worker has ended, even a daemon that's left
  behind. If any outlives the converter by 2 seconds, an exit code of 0 isn't taken as proof of success.
  The workers that a failure "left" are those still running 2 seconds after it. A replay doesn't count them.
- `stop` prints the record. If the watcher falls silent first, `stop` exits with 2, and the watch ends
  if it wakes.

### Records
- Which watches ended last is judged by the date, and then by their numbers. Anyone who is following or
  stopping a watch gets its record, however many have ended since.
- A damaged record is listed in its place, as `Watch 2: its record can't be read`, or with `--brief` as
  `2: its record can't be read`. It counts among the ten, by when it was last saved. `status N` refuses it
  in either form, and so does `stop N`, with 2.
- A watch that ends without an exit status has an outcome that wasn't seen, even if its run is remembered.
- A record gives the input's full path, and times in the zone of whoever looks, except as README.md's Limits
  say. Its closing lines are just as the watch printed them, so a log is named as it was given. An older
  waitup's record gives no options to the command to watch again.
- `stop` refuses a watcher that's alive but has been silent for a minute. Its record is kept as a running
  watch's is, and it's watching again if it wakes.
- If a record stops being writable, the watch goes on and keeps trying, and meanwhile it's silent. After a
  power cut, the time that a converter was last seen may be up to 10 minutes early.

### Reports
- For its first 3 seconds, a watch's report only says that there's no progress to measure yet. When output
  isn't a terminal, a report is printed then, each minute after that, and when the forecast changes in kind.
- A brief line has a percentage if the full report has one. On a terminal that's too narrow for it, one
  that's redrawn is wrapped, so no figure is cut off.
- `history` and `stop` refuse `--brief`.
