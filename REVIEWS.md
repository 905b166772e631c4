# Reviews

## 2027-01-07, after `--report` was added
One narrow bug was found. No conversion, count, chosen type or saved report was wrong for an input that stayed as it was.

### Bug: a write to the input goes unnoticed if the input also gains or loses a name
**Input.** `in` has one `f32` tensor named `w`, of 2^28 zeros. While it's being converted, its first and last elements become 2.0, its modification time is put back, and it gets a hard link:

    touch -r in stamp
    tensorconv in out --to f16 --report cost & sleep 0.2
    for at in 58 1073741878; do printf '\0\0\0\100' | dd of=in bs=1 seek=$at conv=notrunc; done
    touch -r stamp in
    ln in backup
    wait $!

**The right answer** is exit code 2, with nothing saved. NOTES.md says that a run fails if its input changes, except for a write that moves none of the file's times, and this one moves the status change time. Without the `ln`, the run does exit with 2.

**The program** exited with 0 and no warning, and replaced `out` and `cost`. The copy's first element was the old 0 and its last was the new 2.0, so it matches neither version of the input. That happened in 3 runs of 3, and also with `rm in` in place of the `ln`. It takes both a writer that puts the time back and a link or removal during the same run, so it should be rare.

### For the owner to decide
NOTES.md names each of these gaps. All were seen, and each could get a report published with weights that it doesn't describe.
1. **Should two runs that name the same copy and report take turns?** With `--to f16` and `--to f32` started together on the sample, 129 of 400 pairs left one run's copy beside the other's report. Both exited with 0 and gave no warning.
2. **Should an earlier report stay once its copy has been replaced?** Nothing in it shows that it's out of date. It stayed beside the new copy after a kill between the two saves, and after one Ctrl-C while a sync was held up for 7 seconds. If that was the sync of the copy's folder, no message said that the copy had been replaced.
3. **Should a failed sync of the copy's folder say that the copy is in place?** It gives exit code 2 and "out: the system reported an error". So does a failed sync of the data, which leaves the earlier copy. A user can't tell which copy they have, and the report is neither saved nor printed.

A write through a memory mapping still gives a mixed copy with exit code 0, and `>> INPUT` still adds the report to the original. The owner has already accepted both.

### Smaller things, not counted as bugs
- If FILE is a symbolic link to a place that can't be written, the message may name only that place, and not FILE. A link to `/dev/null` is refused, though `/dev/null` itself is accepted.
- `tensorconv in in/out --to f16 --report cost` says "the report can't be saved", when it's the output's path that's wrong.
- 2,000 `--set` rules on 100,000 tensors took 21 seconds, against 0.4 with none.

### What was tried
- 6,000 random checkpoints with patterns, lists and limits, against a separate model in exact fractions. It compared the copy, the rows, the lines after them, the saved report and the exit code. Also every 16-bit element, and 140,001 `f32`s with many ties and edges, into each type.
- 3,000 damaged or shortened files, 29 odd limits, odd names, a million tensors (under 6 seconds and 1.1 GB), and a tensor of 2^32 + 1 elements.
- About 100 arrangements of paths and streams: links, chains of links, `..`, devices, pipes, names that aren't UTF-8, and closed, full or redirected outputs.
- During a run: writing, shortening, renaming, replacing and removing the input, removing the report's folder, and turning FILE into a pipe or a link to either checkpoint.
- Five signals, and 1,500 runs with Ctrl-C at a random moment, each of which left both new files or neither. With strace, a failure in each write, sync and rename of the two saves, and a delay in each sync and rename.

Not tried: a power cut, a disk that ignores case, and file permissions, since the review ran as root.
