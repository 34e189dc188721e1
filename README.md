# waitup

Estimates when a silent data converter will finish, by watching its file offsets in /proc. It
follows worker processes, tells a hop to a header from a new pass, and learns from completed runs
how many passes a converter makes. It runs on Linux, as the converter's user or as root.

    stet release -o out/waitup                      # build it, and put out/ on your PATH

    waitup run recordings/ sonarconv recordings/    # start a converter, and watch it
    waitup attach recordings/ 4242                  # watch one that's already running
    waitup history                                  # list the runs that are remembered

A report looks like this:

    sonarconv has run for 6h 20m, in 5 processes
      File    july/line-2648.raw, 85% of 100.0 MB, and 3 more open
      Pass    about 2 of 2, as in 1 earlier run
      Read    [#############...........] 56% of 2 passes over 20,000 files (2.0 TB)
      Finish  in 7h 30m to 12h 20m, between Thu 05:30 and Thu 10:20
      Note    The work that it did before this watch began is an estimate.

Ctrl-C quits the watcher and leaves the converter running. A converter that `run` starts has no
standard input, and its output goes to a log whose name is printed.

With `run`, options go before the folder:

| Option | |
|-|-|
| `--passes N` | the number of passes, if you know it and waitup doesn't yet |
| `--name NAME` | what to remember the converter as |
| `--every 10m` | print a report this often, in place of redrawing one |
| `--log FILE` | where `run` appends the converter's output |
| `--record FILE` | write the watch down as a trace |
| `--history FILE` | in place of history.json in ~/.local/state/waitup, or in $XDG_STATE_HOME/waitup |

`run` exits with the converter's code. waitup's own failures exit with 2.

## How it estimates
- Offsets are sampled four times a second. Going back counts as a new pass only once the converter
  has read on past where a header could be, without returning to where it left off. Once a pass over
  the folder is under way, each file that's opened belongs to it at once.
- On a converter's first run, the number of passes is unknown. You get the end of this pass, and
  what another would add. Later runs get a finishing time, which allows for slow passes and for
  work after the last read.
- The late end of a range allows for each open file at its own pace. Nobody can know when a file
  that isn't open yet will be started, so a long one that's started late can end after the range.
- Work that was done before `attach` is judged from the kernel's count of bytes read.
- Where the converter is seen going through inputs too fast to follow, and that count rises to match,
  that's reading of the input, and it stays counted. Its speed isn't the pace of a slow pass that
  follows, and the pass is called "about". A pipe's swelling of the count is measured and left out.
- If offsets reveal nothing, it says so. It then goes roughly by that count (pread, tiny files), or
  by earlier runs and the input's size (mmap), or gives no estimate.

The ranges are rules of thumb. A converter that changes its pace can finish outside them.

A quick pass can't be seen if:
- No sample catches it inside a file. A header doesn't count, and offset 0 has to be seen three
  times. If each file is skimmed as it's opened, one such sight is enough for them all.
- The count doesn't rise by the size of the files, as with mmap, a pass that seeks over most of each
  file, or a trace with no `read`.
- So many workers keep changing files that the count can never be compared with their offsets.

If only the slow pass goes through a pipe, a quick pass over files that aren't taken in order of name
may be counted short.

## Replaying a trace
Run this twice. The second time, it knows the converter.

    waitup replay examples/two-passes.jsonl --every 1h --history demo.json

A replay has no history unless you name one. A trace has a JSON object on each line, and `#` begins
a comment line. Times are seconds since the watch began.

    {"converter": "sonarconv", "inputs": [{"name": "a.raw", "size": 9000}], "joined_after": 3600}
    {"at": 0, "open": [{"pid": 7, "fd": 3, "file": "a.raw", "offset": 500}], "read": 9500}
    {"at": 60, "end": "ended"}

`joined_after` (the converter's age at an attach), `pid` and `read` (its count of bytes read) are
optional. The end is `succeeded`, `failed`, `ended` (with no exit status) or `still_running`.

## What's proved, and what's tested
Proved:
- All that waitup does to another process is to start it detached, in its own session with its
  output in a file, and to wait for it. It sends no signal.
- A file's offsets are never taken to show another pass at an offset in its header (the first
  sixteenth, up to 64 MiB), at a return to where reading left off, or at the first sample that shows
  a move back. A pass over the folder is only taken to be under way when they show one more reading.
  The pass that a report shows may also be the one under way, or inferred, and that's only tested.
- A descriptor that now names another file is classed as newly opened, and never as moving back.
- Progress is turned into a finishing time only if you gave, or an earlier run made, at least as
  many passes as this run is judged to need. With no number from you and no earlier run, there's no
  finishing time of any kind.
- A watch that ends with a failed exit status, or with the converter still running, is classed as
  such, and a watch that's classed so saves nothing to the history.

Only tested:
- That real passes are counted, however descriptors are reused or shared among workers.
- That the report stays in the pass that's under way, and that looks at headers don't raise it.
- That no range ends before a file that's being read can.
- That quick reading stays counted, and that pipes and other reading add no pass.
- That the range holds the true end, on made-up converters of up to 20,000 files and 16 hours.
- Reading /proc, following workers, noticing how a converter ends, and the wording of reports.
- That inputs aren't opened, and that a conversion gives the same result after its watcher is
  interrupted, hung up on or killed.
- That the history survives crashes, and watchers that finish together.
