# Notes

## Open questions about the spec
- **Is an attached run "completed"?** Linux gives a process's exit status only to its parent. Such a
  run is remembered if it ended near a whole number of passes with no file left half read, so one
  that was killed just between two passes can be remembered wrongly.
- **What is "that converter"?** The file name of its program, or of its script under an interpreter,
  whatever its options. If an option changes the number of passes, `--name` keeps the runs apart.

## Rules that must always hold
1. Watching never disturbs my conversion: it gets no signal, and my recordings aren't read or changed.
2. If I quit the watcher, or it dies, my conversion runs on.
3. A quick hop back to a header is never called a new pass, and reading a file again is.
4. A descriptor that's reused for another file is never called a rewind.
5. I'm never given a finishing time that rests on a guess at the number of passes, and I'm told when
   offsets reveal nothing.
6. A run that failed, or that I stopped watching, teaches it nothing, and no run that it has learned
   from is lost to a crash or to another watcher.
